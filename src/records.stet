// What compliance engineers record.
import json { Json }
import time
import ./addresses

const name_bytes = ascii_set_where(c => c.is_letter() or c.is_digit() or c is '.' | '-' | '_' | '+')
const endpoint_bytes = ascii_set("abcdefghijklmnopqrstuvwxyz0123456789.-_:/")

fn is_word(text: Str, allowed: AsciiSet) -> Bool {
  text.get(0) is some(first)
    and (first.is_letter() or first.is_digit())
    and text.bytes.all(byte => allowed.has(byte))
}

// A name can be put in a URL's path as it is.
pub type Name = Text
  where it.size <= 64 and is_word(it, name_bytes),
    "must be 1 to 64 letters, digits or .-_+ and start with a letter or a digit"

// One place has several spellings, so compare endpoints by `Credential.address`. One that's on
// record may be malformed.
pub type Endpoint = Text
  where it.size <= 255 and is_word(it, endpoint_bytes),
    "must be a host name in lower case, which may have a port and a path"

pub type NewEndpoint = Endpoint
  where addresses.is_well_formed(it),
    "must be [scheme://]host[:port][/path], with a port unless the scheme has a usual one"

// An endpoint as it's written or as it's listed. Without its scheme, it may start with a _.
pub type EndpointSpelling = Text
  where it.size <= 255
      and it.bytes.all(byte => endpoint_bytes.has(byte))
      and addresses.is_well_formed(it),
    "must be [scheme://]host[:port][/path] in lower case, with a port unless the scheme has a usual one"

// A day in UTC.
pub type Day = time.DayNumber

pub const last_day: Day = 2_932_896  // 9999-12-31

pub fn day_of(moment: Moment) -> Day {
  // A day runs from midnight to midnight in UTC.
  spec since_1970 = moment.micros().floor_div(24 * 60 * 60 * 1_000_000)
  claim if 0 <= since_1970 <= last_day { result == since_1970 }

  time.date(moment).day_number()
}

pub fn date_of(day: Day) -> time.Date { time.Date.from_day_number(day) }

// The days between a credential's expiry and its late renewal, on which it stays invalid.
pub data Outage { from: Day, through: Day }

// A certificate or a key, by which an endpoint proves to devices that it's the maker's.
pub data Credential {
  endpoint: Endpoint,
  valid_from: Day,
  expires_on: Day,          // The first day on which it's no longer valid.
  retired_on: Day? = none,  // The same, by an engineer's plan.
  revoked_on: Day? = none,  // The same, in an emergency.
  outages: List<Outage> = [],
} where valid_from < expires_on

// Its endpoint's host and port, spelled as for every other credential that's presented there.
pub fn Credential.address(self) -> Text { addresses.listed_spelling(@endpoint) }

// The first day on which it can no longer be used, for whatever reason.
pub fn Credential.ends_on(self) -> Day {
  min(@expires_on, min(@retired_on else last_day, @revoked_on else last_day))
}

// This goes by the dates alone, as paths do, so it's false again if the clock is set back.
// `State.is_withdrawn` says whether the credential is gone for good.
pub fn Credential.is_retired_or_revoked_on(self, day: Day) -> Bool {
  (@retired_on is some(retired) and retired <= day)
    or (@revoked_on is some(revoked) and revoked <= day)
}

// The day of its planned retirement, unless it's already retired or revoked.
pub fn Credential.pending_plan(self, today: Day) -> Day? {
  // Other claims use this, so it mustn't overlook a plan that could still end the credential.
  claim if today < @ends_on() { result == @retired_on }
  claim if result is some(planned) { today < planned and @retired_on == planned }

  if @is_retired_or_revoked_on(today) { none } else { @retired_on }
}

pub fn Credential.is_valid_on(self, day: Int) -> Bool {
  @valid_from <= day < @ends_on() and not @outages.any(it => it.from <= day <= it.through)
}

// If it has expired, it's only valid again from today.
pub fn Credential.renewed(self, expires_on: Day, today: Day) -> Credential {
  require @expires_on <= expires_on
  claim result == Credential { ..self, expires_on, outages: result.outages }
  claim if today <= @expires_on { result.outages == @outages }
  claim every day: Int {
    result.is_valid_on(day)
      == if day < today {
        @is_valid_on(day)
      } else {
        Credential { ..self, expires_on }.is_valid_on(day)
      }
  }

  var renewed = Credential { ..self, expires_on }
  if @expires_on < today {
    renewed.outages.push(Outage { from: @expires_on, through: today - 1 })
  }

  renewed
}

// On any day, a product's current firmware is its latest release that isn't a bridge.
pub data Firmware {
  product: Name,
  released_on: Day,
  is_bridge: Bool,  // A bridge is only a step on the way to another version.
  trusts: List<Name>,
}

pub type Units = Int where 1 <= it <= 1_000_000_000

// Devices that were made together, and shipped with the same firmware.
pub data Batch {
  firmware: Name,
  units: Units,
  supported_through: Day,  // The last day of the support that was promised.
}

// A batch that has no path on this date, and whether it's under support then.
pub data LostBatch is Json { batch: Text, units: Units, on: time.Date, under_support: Bool }

// What was reported at the time, whatever has been recorded since.
pub data Revocation {
  at: Moment,
  by: Text,
  lost: List<LostBatch>,
  at_risk: List<LostBatch>? = none,  // It's none in a report from before these were kept.
}

// A kiosk, as it's saved. A form shows the message that follows each `where`.
import server/store
import /share/counties { County }

pub type Name = Text
  where not it.is_blank() and it.char_count() <= 80, "Enter a name of up to 80 characters."

// This is painted on the kiosk, so it's how a tester knows that they've found the right one.
pub type AgentNumber = Text
  where 4 <= it.size <= 8 and it.bytes.all(byte => byte.is_digit()), "Enter 4 to 8 digits."

// Two agent numbers are the same if they differ only in leading zeros, which a spreadsheet drops.
pub fn padded(number: AgentNumber) -> Text { number.pad_start(8, '0') }

pub type Directions = Text
  where not it.is_blank() and it.char_count() <= 200, "Say where it is, in up to 200 characters."

pub data KioskDetails {
  name: Name,
  agent_number: AgentNumber,
  county: County,
  directions: Directions,
  owner: Name,
}

// A spreadsheet's cell may have several lines, which a form's field would run together.
pub fn KioskDetails.on_one_line(self) -> KioskDetails {
  // Joining lines makes no text longer or blank, so no `else` is taken. They aren't panics, since
  // an upgrade calls this, and `State.invariants` would refuse the row.
  KioskDetails {
    ..self,
    name: Name.of(one_line(@name)) else @name,
    directions: Directions.of(one_line(@directions)) else @directions,
    owner: Name.of(one_line(@owner)) else @owner,
  }
}

fn one_line(text: Str) -> Text {
  if not text.has('\n') and not text.has('\r') { return text }
  text.replace("\r", "\n")
    .lines()
    .map(line => line.trim())
    .filter(line => not line.is_empty())
    .join(" ")
}

// A kiosk is only in the rotation while its owner agrees to unannounced visits.
pub data Kiosk { details: KioskDetails, is_in_rotation: Bool }

pub Kiosk is store.Row {
  version = 2
  fn upgrade(take old: KioskV1) -> Kiosk {
    Kiosk { details: old.details.on_one_line(), is_in_rotation: old.is_in_rotation }
  }
}

// As earlier builds saved it, with any line breaks that were pasted.
data KioskV1 { details: KioskDetails, is_in_rotation: Bool }
pub KioskV1 is store.Row

pub data KioskIndexes { padded_number: store.Index<Text> }

pub KioskIndexes is store.Indexes<Text, Kiosk> {
  // It can't be unique, since saved pairs have to open. `State.rules` keeps out any more.
  fn add_keys(edit self, _id: Text, kiosk: Kiosk) {
    @padded_number.add(padded(kiosk.details.agent_number))
  }
}

// The door's own logic, which sees only the scanner's events.

import keyscan { Event, Pin }

// The key on each pin, from pin 0 up.
const labels: Str = "123A456B789C*0#D"

pub fn pin_of(label: u8) -> Pin? { Pin.of(try labels.find(label)) }

pub type Verdict = opened | refused

pub type Door { code: Text, entered: List<u8> = [] }

pub fn Door.new(code: Str) -> Door { Door { code } }

// * starts again, and # tries what has been entered.
pub fn Door.handle(edit self, event: Event) -> Verdict? {
  :pressed(pin) = event else return none
  match labels[pin] {
    '*' => @entered.clear()
    '#' => return if replace(edit @entered, []) == @code.bytes { :opened } else { :refused }
    label => @entered.push(label)
  }

  none
}

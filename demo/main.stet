// A door panel that opens for the code 2580, followed by #.
//
// Its argument is what a visitor types, such as 1111#2580#. board.stet stands in for the hardware.

import keyscan { Expander, Scanner }
import ./board { Board }
import ./door { Door }

fn main() -> u8 {
  typed = Env.args().first() else "1111#2580#"
  var pins = List<keyscan.Pin>()
  for label in typed.bytes {
    pin = door.pin_of(label) else {
      Log.line("the panel only has the keys 0 to 9, A to D, * and #")
      return 2
    }

    pins.push(pin)
  }

  var hardware = Board(pins), panel = Door("2580")
  var scanner = Scanner()
  end = hardware.typed_by + 100ms
  with Expander = edit hardware {
    while Clock.monotonic() < end {
      scanner.poll(event => {
        if panel.handle(event) is some(verdict) { Console.print(verdict.name) }
      })
    }
  }

  0
}

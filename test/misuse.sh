#!/bin/sh
# Two ways to lose an edge, and a time that isn't positive, have to be refused by the compiler.
set -eu
mkdir -p tmp
trap 'rm -f tmp/misuse.stet' EXIT

# Expects the program on standard input to be refused with the given error code.
refused() {
  cat > tmp/misuse.stet
  if output=$(stet check tmp/misuse.stet 2>&1); then
    echo "accepted: $1"
    exit 1
  fi

  case $output in
    *"error: $2:"*) ;;
    *) echo "refused for another reason: $1"; echo "$output"; exit 1 ;;
  esac
}

refused "a copy of a scanner" borrow-conflict <<'END'
import keyscan { Scanner }

pub fn twins(take scanner: Scanner) -> (Scanner, Scanner) { (scanner, scanner) }
END

refused "a capture that's never merged" not-finished <<'END'
import ../keypad { Capture, Reading }

pub fn forget(reading: Reading) -> u16 {
  capture = Capture(reading)
  capture.reading.edges
}
END

for setting in \
  "long_press_time: 0s" \
  "repeat: keyscan.Repeat { pins: 1, delay: 0s, interval: 1s }" \
  "repeat: keyscan.Repeat { pins: 1, delay: 1s, interval: 0s }" \
  "stuck_time: 0s" \
  "chatter_time: 0s"
do
  refused "$setting" literal-range <<END
import keyscan { Settings }

pub fn settings() -> Settings { Settings { $setting } }
END
done

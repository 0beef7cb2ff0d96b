#!/bin/sh
# Checks that the interrupt uses only integers, which no claim can say. It builds `pulse` and `tick`
# as a library by themselves, and looks in their machine code for a floating-point register.
set -eu

folder=tmp/integers_only
rm -rf "$folder"
mkdir -p "$folder"

# Builds the source on standard input, and writes its instructions to NAME.txt, each after its
# function's name. The archive's code.o has the exports and all that they call, even in std.
disassemble() {
  cat > "$folder/$1.stet"
  stet build --quiet --lib c --freestanding --target x86_64-linux-gnu \
    "$folder/$1.stet" -o "$folder/$1"
  ar p "$folder/$1/lib$1.a" code.o > "$folder/$1.o"
  objdump --disassemble --prefix-addresses "$folder/$1.o" > "$folder/$1.txt"
}

# On x86-64, all arithmetic on floats is done in these registers.
float_instructions() { grep -E '%[xyz]mm[0-9]' "$folder/$1.txt"; }

fail() {
  echo "$1" >&2
  exit 1
}

disassemble interrupt <<'STET'
import ../../fairmeasure { Dispenser, Time, Valve }

export fn pulse(edit driver: Dispenser, at: Time) -> Valve { driver.pulse(at) }
export fn tick(edit driver: Dispenser, now: Time) -> Valve { driver.tick(now) }
STET

for name in pulse tick; do
  grep -q "<interrupt_stet_x_$name>" "$folder/interrupt.txt" || fail "$name isn't in the listing"
done

if float_instructions interrupt; then fail "the interrupt uses a floating-point register"; fi

# Code outside code.o wasn't looked at, so the only way out has to be the one for a panic.
nm --undefined-only "$folder/interrupt.o" > "$folder/outside.txt"
if grep -v ' interrupt_stet_stop$' "$folder/outside.txt"; then
  fail "the interrupt calls code that wasn't checked"
fi

# If a new toolchain's output hid floats from this script, it would pass whatever the driver did.
disassemble control <<'STET'
export fn scale(volume: Int) -> Int { (F64(volume) * 1.002).to_int_clamped(0, 1_000_000) }
STET

float_instructions control > /dev/null || fail "this script missed a float that it planted"

#!/bin/sh
# Checks what a program that imports the package can call. It runs in the package's folder.
set -eu

# Site.temptation answers in parts of a day, so an importer would read 700 where it means 35.
mkdir -p tmp
cat > tmp/misuse.stet <<'END'
import big { Integer }
import rounds { Site }

fn main() {
  mill = Site { name: "mill", gain: 90, penalty: 10 }
  Console.print("{mill.temptation(Integer.from_int(11), Integer.from_int(20))}")
}
END

if stet check tmp/misuse.stet > tmp/misuse.txt 2>&1; then
  echo "An importer can call Site.temptation."
  exit 1
fi
grep 'temptation.*internal' tmp/misuse.txt

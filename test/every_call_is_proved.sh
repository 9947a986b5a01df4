#!/bin/sh
# A public call or a rule that the end of proved.stet doesn't use is only proved for the item types
# that other programs here happen to give it, or else for Int, and `stet prove` still passes.
set -eu

# Expects the functions of proved.stet that match $1 to call each function that's named after it.
expect_calls() {
  callers=$1
  shift
  [ $# -gt 0 ] || { echo "found nothing that $callers should call"; exit 1; }
  code=$(sed -n "/^fn $callers</,/^}/p" proved.stet | sed 's|//.*||')
  for name; do
    printf '%s\n' "$code" | grep -q "\b$name(" || {
      echo "proved.stet: $callers has to call $name, so that it's proved for every item type"
      exit 1
    }
  done
}

expect_calls use_bag $(sed -n 's/^pub fn Bag\.\(\w*\).*/\1/p' ./*.stet ingredients/*.stet)
expect_calls use_map $(sed -n 's/^pub fn IngredientMap\.\(\w*\).*/\1/p' ./*.stet ingredients/*.stet)
expect_calls 'use_[a-z]*' $(sed -n 's/^pub \(proof \)\?fn \(\w*\)<.*/\2/p' proved.stet)

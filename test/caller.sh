#!/bin/sh
# Releases and runs a program that has added the package, with several mains. Nothing else shows
# what a caller's release does, since the tests import the package in place.

. test/support/new_caller.sh

# Prints README.md's block of this language and number.
readme_block() {
  awk -v fence="\`\`\`$1" -v wanted="$2" '
    $0 == "```" { inside = 0 }
    inside { print }
    $0 == fence && ++seen == wanted { inside = 1 }
  ' "$package/README.md"
}

# Prints a main that has the steps of README.md's first example, and then the lines that it reads.
with_steps() {
  readme_block stet 1 | sed '/^  ]$/q'
  sed 's/^./  &/'
  echo '}'
}

# Releases src/main.stet, and checks what it prints.
expect_released() {
  stet release

  # A proof that passes here needn't pass in another program, so a release mustn't need any of ours.
  # It does as soon as it reaches a `pub` function that has a `proved require`, even in src/.
  if ! grep -q 'not proved here, because they all belong to packages' out/main.report; then
    echo "the release had to prove some of the package's claims" >&2
    exit 1
  fi

  printed=$(out/main)
  if [ "$printed" != "$1" ]; then
    printf 'expected:\n%s\nbut it printed:\n%s\n' "$1" "$printed" >&2
    exit 1
  fi
}

# The first example only asks for a plan.
readme_block stet 1 > src/main.stet
expect_released "$(readme_block text 1)"

# The second only asks whether it fits.
readme_block stet 2 | with_steps > src/main.stet
expect_released 'no order fits, so free 20'

# The third asks again after each step.
readme_block stet 3 | with_steps > src/main.stet
expect_released "$(readme_block text 3)"

# This makes every call, with a last step.
with_steps > src/main.stet << 'END'
chains: List<List<Text>> = [["install", "remove old version"]]
plan = headroom.plan(steps, chains, last: "remove old version")
Console.print("planned {plan.reserve} {plan.levels}")
found = headroom.assess(steps, chains, 900, last: "remove old version")
if found.verdict is :fits(spare, _) { Console.print("fits with {spare}") }
Console.print("measured {headroom.measure(steps).reserve}")
END
expect_released 'planned 900 [850, 550, 1550]
fits with 0
measured 900'

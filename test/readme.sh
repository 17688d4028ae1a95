#!/bin/sh
# Runs each of the README's programs as a user would, and checks that it prints what's shown there.
set -eu
. support/new_caller.sh

# Prints the README's code block of a given language and number.
block() {
  awk -v start="\`\`\`$1" -v wanted="$2" '
    /^```/ { inside = $0 == start && ++seen == wanted; next }
    inside' "$package/README.md"
}

new_caller <<END
$(block stet 1)
END
for example in $(seq "$(grep -c '^```stet' "$package/README.md")"); do
  block stet "$example" > src/main.stet
  stet run src/main.stet > printed
  block text "$example" | diff - printed
done

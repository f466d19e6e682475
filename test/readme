# For the scripts that check README.md. They read this file with `.`, so it isn't run by itself.
top=$(dirname "$0")/..

# Prints the rest of the indented block or the table that begins with the given line of README.md,
# without its indent or the blank lines around it.
readme_after() {
  awk -v first="$1" '
    !found { found = ($0 == first); next }
    !NF { if (printed) blanks = blanks "\n"; next }
    substr($0, 1, 1) != substr(first, 1, 1) { exit }
    { sub(/^    /, ""); print blanks $0; blanks = ""; printed = 1 }' "$top/README.md"
}

# The scripts that measure searches share this. It needs GNU time. To run only the searches that
# have some words in their names, put those in ONLY.
folder=$(mktemp -d)
trap 'rm -r "$folder"' EXIT
status=0

# Takes a name, and awk statements that print a program. In `times`, @ stands for 1, 2, 3 and so on.
# Sets status to 1 unless the search gives up within a minute and 900 MB.
expect_to_give_up() {
  case $1 in *"${ONLY:-}"*) ;; *) return ;; esac
  awk 'function times(n, text,    i, parts, count, at) {
    count = split(text, parts, "@")
    for (i = 1; i <= n; i++) {
      for (at = 1; at < count; at++) printf "%s%d", parts[at], i
      print parts[count]
    }
  }
  function nots(n,    text) { while (n-- > 0) text = text "not "; return text }
  BEGIN { '"$2"' }' > "$folder/in"
  # An order's names could otherwise fill the disk.
  /usr/bin/time -q -o "$folder/cost" -f '%e %M %x' \
    timeout 60 "$PROGRAM" --search < "$folder/in" | head -c 1000000000 > "$folder/out"
  read -r seconds kilobytes code < "$folder/cost"
  megabytes=$((kilobytes * 1024 / 1000000))
  echo "$1: $seconds s, $megabytes MB,$(tail -1 "$folder/out" | cut -d: -f2 | cut -c-60)"
  given_up=$(grep -c 'gave up after' "$folder/out" || true)
  if [ "$code" != 0 ] || [ "$given_up" != 3 ] || [ "$megabytes" -ge 900 ]; then
    echo "  FAILED"
    status=1
  fi
}

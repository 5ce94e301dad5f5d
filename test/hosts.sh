#!/bin/sh
set -eu
# Builds the library for C, and tests it through the C callers. It runs in the package's folder.

stet build --lib c pinyin.stet -o dist/c

compile() {
  cc -O2 -Wall -Wextra -Werror -iquote dist/c "hosts/c/$1.c" dist/c/libpinyin.a -pthread -o "dist/$1"
}

work=$(mktemp -d)
trap 'rm -r "$work"' EXIT

# Each run starts from what the ones before it learned.
compile demo
{
  dist/demo data/sample.dict "$work/learned" "xi'an2" :backspace :left :down 1 , fangan2
  dist/demo data/sample.dict "$work/learned" fangan :password ni2 :text n :page_down :enter
  dist/demo data/sample.dict "$work/learned" '"ni,m' :shift p3 :shift '."3.1' \
    "xi'a2" :chinese :english :password :shift :chinese
  cat "$work/learned"
  dist/demo data/sample.dict "$work/learned" fangan :forget=反感 1 :forget=反感 :forget= \
    ":forget=$(printf '\377')" :password :forget=西
  cat "$work/learned"
} > "$work/session"
diff -u hosts/c/session.txt "$work/session"

printf '你\tni\n好\thao3\n' > "$work/bad.dict"
status=0
dist/demo "$work/bad.dict" "$work/learned" 2> "$work/error" || status=$?
test "$status" = 1
grep -q 'bad.dict:2: expected syllables' "$work/error"

# A learned file that can't be read isn't saved over.
printf '# mine\r尼号\tni hao\t1\r' > "$work/unreadable"
cp "$work/unreadable" "$work/before"
status=0
dist/demo data/sample.dict "$work/unreadable" ni1 > /dev/null 2> "$work/error" || status=$?
cmp "$work/before" "$work/unreadable"
test "$status" = 1
grep -q 'unreadable:1: ' "$work/error"

# A pipe has no size, and this one holds more than a single read gives.
{ yes '# padding' | head -n 20000; cat data/sample.dict; } |
  dist/demo /dev/stdin "$work/piped" nihao1 | grep 'commit 你好'

# Saving changes the file that a link leads to, whether or not that's there yet.
ln -s synced "$work/link"
for count in 1 2; do
  dist/demo data/sample.dict "$work/link" ni1 > /dev/null
  test -L "$work/link"
  grep -q "你.ni.$count" "$work/synced"
done

# Nor does it replace what isn't a plain file. The open end keeps a reader from waiting to open it.
mkfifo "$work/fifo"
status=0
timeout 20 dist/demo data/sample.dict "$work/fifo" 3<> "$work/fifo" 2> "$work/error" || status=$?
test -p "$work/fifo"
test "$status" = 1
grep -q 'fifo: not a regular file' "$work/error"

compile load
dist/load

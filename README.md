# pinyin

This library is the core of a Chinese input method. People type pinyin, the Latin spelling of Chinese syllables, and choose characters from a list. A desktop's input daemon, written in C, reports each key, and the library tells it what to show, what text to commit to the application, and whether to pass the key on. The daemon keeps the keyboard, the windows and the files, and supplies the dictionary.

The library splits ambiguous letters (`xian` is 先 or 西安), reads initials (`zg` is 中国) and offers whole sentences. You can select part of a line, and undo that. It learns your choices and new phrases, and can forget any of them. It also writes Chinese punctuation, and a tap of Shift switches to English and back.

## Build it and try it

You need Stet and a C compiler. These commands build the library and a demo that stands in for the daemon. They then type `xi'an`, select candidate 2, undo that, choose candidate 1 and type a comma.

```sh
stet release pinyin.stet --lib c -o dist/c
cc -O2 -iquote dist/c hosts/c/demo.c dist/c/libpinyin.a -pthread -o dist/demo
dist/demo data/sample.dict dist/learned.txt "xi'an2" :backspace 1 ,
```

The demo prints each event with the library's answer. The bar is the cursor, the brackets are the highlight, and `>` means that there's another page.

```text
:text      hide
x          show x|  [1.想] 2.下 3.先 4.西 5.学 >
i          show xi|  [1.西] 2.洗 3.喜 4.想 5.下 >
'          show xi'|  [1.西] 2.洗 3.喜
a          show xi'a|  [1.西安] 2.西 3.洗 4.喜
n          show xi'an|  [1.西安] 2.西 3.洗 4.喜
2          show 西an|  [1.按] 2.安 3.案
:backspace show xi'an|  [1.西安] 2.西 3.洗 4.喜
1          commit 西安, hide
,          commit ，, hide
```

It keeps what it learned in dist/learned.txt. To forget a phrase, give it `:forget=西安`. It prints `yes` if there was anything to forget, or else `no`.

## Call it from C

Include `pinyin.h`, and start from [hosts/c/demo.c](hosts/c/demo.c).

| Call | How to use it |
|-|-|
| `pinyin_Engine_new(dictionary, page_size)` | Call it at the start, with the dictionary file's contents. It fails on a bad line, or a page size outside 1 to 9. |
| `pinyin_Engine_focus(&engine, field)` | Call it when the focus moves to a `text` field, a `password` field or `no_field`. A new engine passes every key through until it's told of a text field. |
| `pinyin_Engine_key(&engine, &event)` | Call it when a key is pressed, repeats or is released. Report a repeat as `repeat`, and not as another press, or the application may miss the release. Report either Shift key as `pinyin_Key_shift`, each with its own `code`. |
| `pinyin_Engine_click(&engine, number)` | Call it when a candidate is clicked. Report any other click as number 0, so that Shift and a click isn't taken for a tap. |
| `pinyin_Engine_set_mode(&engine, mode)` | It asks for `chinese` or `english`, in any field. Asking for the current mode changes nothing. |
| `pinyin_Engine_save_learned(&engine)`, `pinyin_Engine_load_learned(&engine, file)` | These keep what was learned between runs. Loading replaces all of it, so an empty file forgets everything. |
| `pinyin_Engine_forget(&engine, text)` | It forgets one learned phrase, by its exact bytes, in any field and either mode. Save afterward to get the phrase out of the file. Choosing it again teaches it afresh. |
| `pinyin_drop_Engine(&engine)` | Call it at the end, to free the engine. |

`focus`, `key`, `click` and `set_mode` return a `pinyin_Instructions`. Follow it in this order, and then free it with `pinyin_drop_Instructions`:

1. Insert `commit` in the application, unless it's empty.
2. Draw `show`, or hide the window if there's none.
3. If `pass_through` is true, send the key to the application. Otherwise it was consumed.
4. Show `mode` in the indicator.

Do that for releases too, since Shift's can commit a line.

`forget` returns `was_learned`, which says whether there was anything to forget, and `instructions`. Follow and free those in the same way, since the candidates on the screen may have changed.

Text is UTF-8, with a size. It has no zero byte, in it or after it, and a file that has one is refused. Use an engine from one thread at a time.

## Files

A dictionary is UTF-8 text, like [data/sample.dict](data/sample.dict). Each line has a phrase, its pinyin and an optional weight, with tabs between them. Syllables have no tones, and have spaces or apostrophes between them. A larger weight means more common, and a line that begins with `#` is a comment. Lines end with LF or CR LF, and files may be joined end to end. CR alone doesn't end a line, so a comment that has one with more than blank space after it is refused, as `wrong_columns`. Learned phrases are saved in the same format, with how often each was chosen in place of its weight.

A syllable may have no vowel, as in `jie r men` for 姐儿们. Such a phrase is offered whenever the unselected letters are exactly its pinyin. Inside a longer line, the `r` only counts as an initial, so the letters may split another way (ji'er'men) and miss the phrase. To find it there, type `jie'r'men`.

## Keys

The engine starts in Chinese. In a text field, a tap of Shift by itself switches to English or back, as it comes up. Switching to English commits an unfinished line and learns from it, as Enter does, and then every key that's pressed passes through. Chinese can't be typed in a password field, since the candidates would put the password on the screen.

In Chinese, a letter from a to z starts a line. With no line, every other key belongs to the application, unless it has a mark. While there is a line, the keys do these jobs:

| Key | What it does |
|-|-|
| a to z, `'` | Goes in at the cursor. Type `v` for ü, and `'` to force a syllable break |
| 1 to 9, Space | Selects that candidate, or the highlighted one. The line is committed once no letters are left |
| Backspace | Undoes the last selection if the cursor is right after it, or is at the end of the line and no letter added since is left. Otherwise it erases a letter |
| Left, Right, Home, End, Delete | Edit the letters that aren't selected |
| Up, Down | Move the highlight |
| `-`, `=`, Page Up, Page Down | Turn the page |
| Enter | Commits the line as it stands, with its letters unconverted |
| Escape | Drops the line |
| A key with a mark | Commits the highlighted candidate, any letters after it, and the mark |
| Other punctuation, a capital | Commits the highlighted candidate and any letters after it, and then passes through |
| A shortcut, or any other key | Passes through, and leaves the line alone |

These keys have marks, with or without a line:

| Key | `,` | `.` | `?` | `!` | `:` | `;` | `\` | `(` | `)` | `<` | `>` | `[` | `]` | `^` | `_` | `$` |
|-|-|-|-|-|-|-|-|-|-|-|-|-|-|-|-|-|
| Mark | ， | 。 | ？ | ！ | ： | ； | 、 | （ | ） | 《 | 》 | 【 | 】 | …… | —— | ￥ |

`"` gives “ and ” by turns, and with no line, `'` gives ‘ and ’. Straight after a digit that the application got, `.`, `,` and `:` pass through, which keeps 3.14, 1,000 and 3:30 whole. [NOTES.md](NOTES.md) has the exact rules.

## Limits

- Repeating a dictionary's lines can change a sentence, since each line adds to the total that a word's weight is a share of.
- A forgotten name can still lead as a sentence, until its parts are forgotten too.
- A learned file that's cut short may load without a warning, so write a new file and rename it into place, as the demo does.
- If a file ends in a comment with no line end, that comment swallows the first line of a file that's joined to it.
- Of two callers that share a learned file, the last to save wins. That loses what the other learned, and can bring back what it forgot.
- A demo save that's cut short keeps the old file, but leaves its draft behind, with the user's phrases in it.
- A held Enter commits the line, and its repeats then reach the application.
- Undoing a selection puts the cursor at the end of the line.
- `v` isn't ü after j, q, x or y, so 学习 is `xuexi` and not `xvexi`. The dictionary has to write a u there too.
- The ranking hasn't been tuned on a real dictionary.

With a generated dictionary of 500,000 phrases, loading takes about 0.2 s and 100 MB, and a key then takes about 0.1 ms. Forgetting one of 500,000 learned phrases takes about 5 ms. The worst case that's tested, a long line of one initial, takes about 25 ms a key, or 50 ms if a few syllables are far commoner than the rest. `zhchsh`, repeated, can be slower than that. It has taken 40 to 80 ms a key, and one key took 237 ms with 50,000 learned phrases too.

## What's proved

Stet proves the following for every input. The rules on keys, candidates, undo, apostrophes and marks are for typing Chinese in a text field.

- **Keys.** Each key event is either consumed or passed through.
  - A letter goes into the line once, and an editing key makes its edit once. Both are consumed.
  - Shift and shortcuts pass through. With no line, so does every key but a letter or a mark.
  - A key that passes through leaves the line alone, unless it's a tap of Shift, or a character with no job or mark, such as a capital. Those commit the line first.
  - A commit empties the line, and each letter is either converted or committed as it is.
  - A release does nothing unless it ends a tap. It's consumed only if its press and repeats were. So no key sticks down, as long as the daemon never reports a repeat as a press.
- **Candidates.** A digit or a click takes the text that was last shown at that number, and Space takes the highlighted one.
  - Every candidate on a page has a digit, and one is highlighted. A number with no candidate leaves the line alone.
  - Punctuation commits the highlighted candidate, and the letters after it unconverted. Enter commits the line as it stands.
  - Loading a learned file doesn't reorder the page.
- **Undo.** Backspace straight after a partial selection restores exactly the letters and selections from before it. Neither step commits or teaches anything.
  - Later on, Backspace undoes a selection only if the cursor is right after it, or is at the end of the line and no letter added since is left. The selection's letters come back as they were typed.
  - Straight after a letter, Backspace erases only that letter.
  - The line that's shown is the selected text and the remaining letters, with only spaces added.
- **Apostrophes.** Every candidate's pinyin fits the letters that it stands for, with a syllable break at each apostrophe. So 先 (xian) never stands for all of `xi'an`. Letters also fit a longer syllable that they begin, so this doesn't rule out 先 for just the `xi`.
- **Marks.** Each key with a mark is consumed, and commits that mark once, after any line.
  - A shortcut or a number's separator passes through with no mark, and an apostrophe in a line is a syllable break.
  - Quotes open and close by turns, and go back to opening when the focus moves.
  - A mark with no line teaches nothing.
- **English.** Every press and repeat passes through, and no key or click shows, commits or teaches anything.
- **Switching.** The mode changes just when Shift is tapped in a text field, or the daemon asks for the other mode. All instructions report it.
  - A switch commits the line as it stands, once, and doesn't change who gets another key's release.
  - Holding Shift to type another key never switches, and asking for the current mode changes nothing.
- **Passwords.** From when the daemon reports a password field until it reports another field, every key passes through and nothing is shown. No key or click changes the engine at all, and asking for a mode commits and teaches nothing.
- **Forgetting.** The answer is yes just when that text is a learned phrase.
  - A yes removes it under every pinyin. The other learned phrases, their counts and the dictionary stay as they were.
  - It then stays forgotten until you load a file or choose it again. Choosing a sentence that has it as a word counts, and so does selecting its last part, even if you selected the rest before forgetting it.
  - A no changes nothing. So a phrase that's selected but not yet learned can still be learned when its line is committed.
  - Forgetting commits nothing, and returns the page that the next choice is made from. It keeps the line, the mode, the quotes' turns, a number and a tap.
- **Files.** No phrase that's read from a file has a zero byte, and a learned file that's refused changes nothing.
- **Crashes.** No key and no file can make the library panic. It can still run out of memory, or be given an invalid enum value by C. Either aborts the process. Inside `pinyin_TRY` the process goes on, but that engine can't be used again.

A release's `pinyin.h` lists three claims on `Engine`, about passwords and forgetting, as "not proved". They are proved, as `stet prove --list-claims` shows, but Stet's header gives that label to any `every method` claim.

## What's only tested

The proofs don't say that the right candidates are offered, or that anything is learned or saved. These are only tested:

- **What's offered.** Tests check which splits are best, that a phrase is offered at all, and the ranking, including after a phrase is forgotten. So it's only tested that exact phrases go by count and then weight, that a sentence keeps whole syllables as they were typed, and that a phrase is offered when it's typed in full.
- **Pinyin.** Tests check that a candidate has the pinyin that its file gave, or that was learned. The apostrophe rule depends on this.
- **Learning.** Tests check which phrases a commit teaches, and their counts. That includes that choosing a phrase's text counts for that phrase and not its parts, that a mark after a line isn't learned, that a switch learns what Enter would, and that forgetting during a line leaves its other phrases to be learned.
- **Files.** The rest of reading and writing them is tested, such as refusing CR alone for line ends. So a forgotten phrase is proved to be gone from the engine, but only tested to be left out of a save.
- **Drawing.** Tests check where paging moves the highlight, and where the line's spaces and cursor go.
- **Running.** The C callers test the C interface and that each call ends, and hosts/c/load.c prints how long the calls take.

## Working on it

Run `stet prove --thorough` to check the proofs, and `stet test --thorough --scripts` to run all the tests.

pinyin.stet has the engine that C calls, claims/ spells out what's claimed of it, and core/ has its parts. In core/, syllables.stet splits the letters, readings.stet finds their phrases, sentences.stet searches for a sentence, and ranking.stet puts them in order.

pinyin.tests and the files in tests/ drive a whole engine, a subject at a time. tests/sessions.tests checks the rules over generated sessions, and tests/offers.tests checks ranking and counting over generated dictionaries. core/line.tests compares editing with a plain model, and test/hosts.sh runs the C callers.

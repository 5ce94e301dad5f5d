# pinyin

A pinyin composition engine for an input daemon written in C. It turns keystrokes into an editable line of syllables, ranked Chinese candidates and committed text. The daemon keeps the keyboard, the windows and the files.

It splits ambiguous letters (`xian` is 先 or 西安), reads initials (`zg` is 中国), offers whole sentences, lets you select part of a line and undo that, and learns your choices and new phrases, any of which it can forget. It writes Chinese punctuation, and a tap of Shift switches to English and back.

## Build it and try it

```sh
stet release pinyin.stet --lib c -o dist/c
cc -O2 -iquote dist/c hosts/c/demo.c dist/c/libpinyin.a -pthread -o dist/demo
dist/demo data/sample.dict dist/learned.txt "xi'an2" :backspace 1 ,
```

The demo prints the instructions for each key, and ends with:

```text
n          show xi'an|  [1.西安] 2.西 3.洗 4.喜
2          show 西an|  [1.按] 2.安 3.案
:backspace show xi'an|  [1.西安] 2.西 3.洗 4.喜
1          commit 西安, hide
,          commit ，, hide
```

To forget a phrase, give the demo `:forget=西安`. It prints `yes` if there was anything to forget, or else `no`.

## Call it from C

Include `pinyin.h`, and start from [hosts/c/demo.c](hosts/c/demo.c).

| Call | When |
|-|-|
| `pinyin_Engine_new(dictionary, page_size)` | At the start, with the dictionary file's contents. It fails on a bad line, or a page size outside 1 to 9 |
| `pinyin_Engine_focus(&engine, field)` | The focus moves to a `text` field, a `password` field or `no_field`. A new engine passes every key through until it's told of a text field |
| `pinyin_Engine_key(&engine, &event)` | A key is pressed, repeats or is released. Report a repeat as `repeat`, and not as another press. Report either Shift key as `pinyin_Key_shift`, each with its own `code` |
| `pinyin_Engine_click(&engine, number)` | A candidate is clicked. Report any other click as number 0, so that Shift and a click isn't taken for a tap |
| `pinyin_Engine_set_mode(&engine, mode)` | To ask for `chinese` or `english`, in any field. Asking for the current mode changes nothing |
| `pinyin_Engine_save_learned(&engine)`, `pinyin_Engine_load_learned(&engine, file)` | To keep preferences between runs. Loading an empty file forgets them |
| `pinyin_Engine_forget(&engine, text)` | To forget one learned phrase, by its exact bytes, in any field and either mode. Save afterward to get it out of the file. Choosing it again teaches it afresh |
| `pinyin_drop_Engine(&engine)` | At the end |

`focus`, `key`, `click` and `set_mode` return a `pinyin_Instructions`. Follow it in this order, and then free it with `pinyin_drop_Instructions`:

1. Insert `commit` in the application, unless it's empty.
2. Draw `show`, or hide the window if there's none.
3. If `pass_through` is true, send the key to the application. Otherwise it was consumed.
4. Show `mode` in the indicator.

Do that for releases too, since Shift's can commit a line.

`forget` returns `was_learned`, which says whether there was anything to forget, and `instructions`. Follow and free those in the same way, since the candidates on the screen may have changed.

Text is UTF-8, with a size. It has no zero byte, in it or after it, and a file that has one is refused. Use an engine from one thread at a time.

A dictionary is UTF-8 text, like [data/sample.dict](data/sample.dict). Each line has a phrase, its pinyin and an optional weight, with tabs between them. Syllables have no tones, and have spaces or apostrophes between them. A larger weight means more common, and a line that begins with `#` is a comment. Lines end with LF or CR LF, and files may be joined end to end. Learned phrases are saved in the same format.

## Keys

The engine starts in Chinese. In a text field, a tap of Shift by itself switches to English or back, as it comes up. Switching to English commits an unfinished line as Enter does, and then every key that's pressed passes through.

In Chinese, a letter from a to z starts a line. With no line, every other key belongs to the application, unless it has a mark. With one:

| Key | What it does |
|-|-|
| a to z, `'` | Goes in at the cursor. Type `v` for ü, and `'` to force a syllable break |
| 1 to 9, Space | Selects that candidate, or the highlighted one. The line is committed once no letters are left |
| Backspace | Undoes a selection that was just made, or else erases a letter |
| Left, Right, Home, End, Delete | Edit the letters that aren't selected |
| Up, Down | Move the highlight |
| `-`, `=`, Page Up, Page Down | Turn the page |
| Enter | Commits the line as it stands, with its letters unconverted |
| Escape | Drops the line |
| A key with a mark | Commits the highlighted candidate, any letters after it, and the mark |
| Other punctuation, a capital | Commits the highlighted candidate and any letters after it, and then passes through |
| A shortcut, or any other key | Passes through, and leaves the line alone |

These keys have marks, with or without a line:

| Key | `,` | `.` | `?` | `!` | `:` | `;` | `\` | `(` | `)` | `<` | `>` | `[` | `]` | `^` | `_` | `$` |
|-|-|-|-|-|-|-|-|-|-|-|-|-|-|-|-|-|
| Mark | ， | 。 | ？ | ！ | ： | ； | 、 | （ | ） | 《 | 》 | 【 | 】 | …… | —— | ￥ |

`"` gives “ and ” by turns, and with no line, `'` gives ‘ and ’. Straight after a digit that the application got, `.`, `,` and `:` pass through, which keeps 3.14, 1,000 and 3:30 whole. [NOTES.md](NOTES.md) has the exact rules.

## What's proved

- **Keys.** Each event gets one answer, which either consumes it or passes it through. In Chinese, in a text field, a letter goes into the line once and is consumed, and each editing key makes its own edit once. No other press is consumed unless there's a line or it has a mark, and a shortcut's or Shift's never is. Only a capital, punctuation with no mark and a tap of Shift both act and pass through. A commit accounts for every letter in the line, and empties it. A release never edits, commits or teaches anything unless it ends a tap, and it's consumed only if its press and all its repeats were.
- **English.** Every press and repeat passes through, and no key or click shows, commits or teaches anything.
- **Switching.** The mode changes just when Shift is tapped in a text field or the daemon asks for the other one, and all instructions report it. A switch commits the line as it stands, once, and doesn't change who gets another key's release. Holding Shift to type another key never switches, and asking for the current mode changes nothing.
- **Marks.** In Chinese, in a text field, each key above is consumed and commits its own mark once, after any line. The exceptions are a shortcut and a number's separator, which pass through with no mark, and an apostrophe in a line. A quote's turn changes only when it's committed, or goes back to opening when the focus moves. A mark with no line teaches nothing. That one with a line isn't learned, and that a switch learns what Enter would, are only tested.
- **Undo.** Backspace straight after a partial selection restores exactly the letters and selections from before it, and neither step commits or teaches anything. After any edits, it undoes just when the cursor is right after the selected text, or is at the end of a line that has no letter added since. It then gives back that selection's letters as they were typed. Straight after a letter, it erases only that letter. The line that's shown has the selected text and the open letters, and nothing else but spaces.
- **Apostrophes.** Every candidate that's shown or committed, whether it's a phrase or a sentence, is spelled by the letters that it stands for, with a break between syllables at each apostrophe. The letters may be just the start of a syllable. So `xi'an` is never read as 先. That goes by the pinyin that the candidate's phrases carry. That this is the pinyin which the file gave, or which was learned, is only tested.
- **Candidates.** A digit or a click takes the very text that the engine last showed at that number, and Space takes the highlighted one. Every candidate on a page has a digit, and one of them is highlighted. Punctuation commits the highlighted one and the letters after it, and Enter commits the line as it stands. A number with no candidate does nothing, and loading preferences doesn't reorder the page.
- **Passwords.** Once the daemon has reported a password field, every key passes through and nothing is shown. No key or click there changes the engine at all, asking for a mode there commits and teaches nothing, and only `focus` leaves it.
- **Forgetting.** The answer is yes just when that text is among the learned phrases, and a no changes nothing. It goes under every pinyin, and the other learned phrases, their counts and the dictionary stay as they were. It isn't learned again until a file is loaded, or a key or a click takes a candidate that has it as a word or completes it. A selection from before it was forgotten can't bring it back. Forgetting commits nothing, reports the page that the next choice is made from, and keeps the line, the mode, the quotes' turns, a number and a tap. That the candidates are ranked again, that an unfinished line still teaches its other phrases, and that a save has just the learned phrases, are only tested.
- **Files.** No phrase that's read from a file has a zero byte, and a learned file that's refused changes nothing.
- **Crashes.** No key and no file can make the library panic. It can still run out of memory, and the enum values that C passes in are checked at run time. Either failure aborts the process unless the call is inside `pinyin_TRY`, and then that engine can't be used again. That each call ends, and how soon, is only tested.

`pinyin.h` lists three claims on `Engine`, two on passwords and one on forgetting, as "stated in the Stet source, and not proved". That label is wrong: Stet's header gives it to an `every method` claim even when it's proved. `stet prove --list-claims` shows that they're proved for each method, and a method that breaks one can't be released. The header lists the password rules as proved under `focus`, `key`, `click`, `set_mode`, `load_learned` and `forget`.

## What's only tested

That a phrase is offered at all, which splits are best, the ranking, learning, the rest of reading and writing files, where paging moves the highlight, where the line's spaces and cursor are drawn, and the C interface. tests/sessions.tests checks the rules over generated sessions, core/line.tests compares editing with a plain model, and test/hosts.sh runs the C callers.

hosts/c/load.c tries a generated dictionary of 500,000 phrases. That takes about 0.2 s and 100 MB to load, and a key then takes about 0.1 ms. The worst case found, a long line of nothing but initials, takes about 25 ms a key, or 50 ms if a few syllables are far commoner than the rest. Forgetting one of 500,000 learned phrases takes about 5 ms. The ranking hasn't been tuned on a real dictionary.

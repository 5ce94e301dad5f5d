# Reviews

## 2027-01-07, at 9bdf354

Two bugs, both in what's offered. Neither loses data, and I found no break of the eleven rules in NOTES.md. Each run below is the demo's, with an empty learned file and, unless it says otherwise, data/sample.dict.

### Bugs
**1. Phrases that were chosen equally often aren't ranked by dictionary weight.**
- Input: `shi5 shi2 shi`. That commits 市 once and 是 once.
- Right: 1.是 2.市. NOTES.md ranks by "what was chosen most often, and then dictionary weight", and 是 weighs 45,000 to 市's 3,500.
- Seen: 1.市 2.是, so Space commits 市. It's the same at three choices each, and after a save and a load. One wrong pick followed by the right one is enough, so most users will meet it.
- Also across pinyin: `xian1 xi1 x` shows 西 (2,000) before 先 (4,000).
- Also at a count of 0: with the learned line `史⇥shi⇥0`, `shi` shows 史 (400) before 是, though neither was ever chosen.

**2. A phrase with a syllable that has no vowel may not be offered, though it's typed in full.**
- Input: `jiermen`, with this dictionary, where ⇥ is a tab. Some dictionaries write the 儿 ending as `r`, and 嗯 as `n`.
  ```text
  姐儿们⇥jie r men⇥900
  鸡⇥ji⇥5
  二⇥er⇥5
  门⇥men⇥5
  ```
- Right: 姐儿们 is first. NOTES.md says that the syllables are those that the dictionary uses, so jie'r'men is a split into whole syllables. It only excuses a missing phrase for initials or an unfinished syllable.
- Seen: the whole list is 1.鸡二门 2.鸡. `jie'rmen` finds the phrase, but learning it that way doesn't help `jiermen`. Likewise, with `嗯啊⇥n a` and `那⇥na`, `na` offers only 那.

### For the owner to decide
The notes or the ticket allow these, or say nothing. I saw each one.
- **A forgotten name can still be the first candidate.** `an'gan` leads with 按干. After `an'gan42 :forget=案感`, it leads with 案感, as a sentence of the two characters, which stay learned and saved. The ticket allows this, but it defeats forgetting "a name that I'd rather nobody saw", unless the parts are forgotten too.
- **Forgetting during a line may not stick.** `nihao3 :forget=尼 2` answers no, and then saves 尼. `nihao32 nihao3 :forget=尼号 1` answers yes, and then saves 尼号, since 号 completes it.
- **A learned file that's cut short can load without a warning.** If `尼号⇥ni hao⇥1` is cut after `ni`, then `ni` offers 尼号 before 你, and each later save keeps that. The demo's own save can't be cut short, but another daemon's could.
- **A held Enter** commits the line, and its repeats then go to the application, which could send a message.
- Already settled by the owner, and still so:
  - `jintiantianqihenhao` four times and a comma commits …今天tianqihenhao，. That's only 24 syllables.
  - Moving the focus drops an unfinished line.
  - 今天 vanishes at `jintia`, and 亲 can swallow the g of `qinge`.
  - A repeat that's reported as a press can leave a key stuck down.
  - A stuck z is slower than a key repeat: 38 to 56 ms a key here, with 500,000 phrases.

### What I tried
All of it went through the built C library.
- 16,000 random lines with selections, clicks, undo, forgetting, saving and loading, against a separate model of ranking and learning. Only bug 1 differed.
- 285,000 overlapping presses, repeats and releases, among changes of focus and mode, against a model of who gets each release, taps, marks and passwords. Nothing differed.
- A generated dictionary of 520,000 phrases over about 400 real syllables, with 1,500 of them typed in full. One was missing, which is bug 2. There was no real dictionary to try.
- Files that are empty, doubled, cut short, CR LF, UTF-16 or GBK, or have huge weights or odd phrases. Page sizes and clicks at their limits, and a bad enum value.
- A line of 10,000 letters taken in 5,000 selections, at about 4 ms a key. Four engines on four threads with 128 KB stacks, whose memory stayed flat. The demo under valgrind.

### What the claims permit
This is from reading them, and I saw no wrong answer from it. In `is_conversion_of` and `offers_only_readings_of`, "any" line or candidate will do, even one with made-up pinyin, so almost any text meets them. The apostrophe rule, and that a chosen candidate's commit leaves no letter behind, really rest on the claims of `Composition`.

## 2027-01-07, again, at da7b6e4

The code is the same, so the two bugs above are still open. I looked at sentences, editing, drawing and the C host, and found two more, both in ranking. Runs are as above, and `×40` means that argument 40 times.

### Bugs
**3. Choosing a phrase before its last syllable is finished may not count as choosing it.**
- Input: `ni1hao1`×40, `nihao32`, `niha1`×50, and then `nihao`. That commits 你 and 好 40 times each, 尼号 once, and 你好 50 times.
- Right: 1.你好 2.尼号. NOTES.md ranks by "what was chosen most often", which is 你好 by 50 to 1. On a new engine, `niha1` shows the same first candidate, and does save 你好 once.
- Seen: 1.尼号 2.你好, so Space commits 尼号, also after a restart. The save has 你 and 好 90 times each and no 你好, and `:forget=你好` answers no.

**4. Repeating a dictionary's lines changes the first candidate.** This one is minor.
- Input: `xian2 woxian,` with data/sample.dict joined to itself.
- Right: it commits `我先，`, as it does with one copy. README.md lets files be joined, and NOTES.md ranks a phrase that's there twice by its larger weight, which hasn't changed.
- Seen: it commits `我现，`. It happens with nothing learned too: doubling a generated dictionary changed the first candidate in 818 of 18,000 lines.

### For the owner to decide
I saw each of these.
- **A sentence can replace a whole syllable with a guess, and the exact sentence is then not offered.** With 我 40,000, 饿 (e) 100, 而 (er) 9,000 and 了 30,000, `wo'e'le` offers just 1.我而了 2.我. With the sample, `haha` leads with 哈哈, but after `hao1`×17, `haha,` commits `哈好，`. Guessing looks deliberate, but NOTES.md puts "exact spellings before guesses", ahead of choices and weights.
- **Of two callers that share a learned file, the last to save wins.** While one demo was running, a second forgot 尼号, learned 时 and ended. The first one's save then lost 时 and brought 尼号 back. The files are the daemon's job, but README.md says to start from the demo, and doesn't warn of this.
- **Undo moves the cursor to the end.** In `nihaoma3 :home :backspace :backspace`, the second Backspace erases the last `a`, far from where the user was erasing.
- **`v` isn't ü after j, q, x or y.** `xvexi` doesn't find 学习, though README.md says to type `v` for ü. If a dictionary writes `qü`, then `qu` doesn't find it.
- **Some dictionaries lose phrases without a warning.** The sample with CR alone for line ends loads as empty. If a file ends in a comment with no line end, the next file that's joined on loses its first line.
- **A demo save that's cut short** keeps the old file, but says "Invalid argument", and leaves a draft with the user's phrases beside it, which forgetting won't reach.
- **`zhchsh`, repeated, is slower than README.md's worst case.** It takes about 80 ms a key with 500,000 phrases, and one key took 237 ms with 50,000 learned too.

### What I tried
All of it went through a release of the C library. Nothing differed but what's above.
- 18,000 lines over 1,500 generated dictionaries of easily confused syllables, typed in full, with apostrophes and with initials. I moved through all 66,000 candidates, checking that each is listed once, fits the split that's drawn, and covers no more than the one before.
- 5,470 sentences against a separate search for the likeliest exact one, and 10,800 lines typed out of order with the cursor keys. Shuffling a dictionary only changed a tie.
- Files of 500,000 lines that are sorted, reversed, all alike or all homophones, which each load in under a second. Held vowels, and 10,000 apostrophes or stray letters.
- Null empty buffers, odd and invalid code points, an engine handed between threads, a fork during a line, floating-point traps, a shared object, and the header as C++.
- 400 memory limits inside `pinyin_TRY`, of which 60 stopped a call, with no leak or error under valgrind.
- The demo with its dictionary as its learned file, which it overwrites. There was still no real dictionary to try.

# Notes

## Rules that always hold
1. **One owner.** Each key is either consumed or passed through, exactly once. None is lost or typed twice, and the application is never left with a key stuck down.
2. **Undo.** Undoing a partial selection gives me back exactly the letters that I typed.
3. **Apostrophe.** An apostrophe always forces a syllable break.
4. **What I see.** The candidate that's committed is the one that was displayed at that number.
5. **Passwords.** A password field teaches the engine nothing, and nothing typed there is shown.
6. **No crash.** No key and no dictionary file takes the daemon down.
7. **English.** While I'm in English, the application gets every key that I press, and the engine shows, commits and learns nothing.
8. **Switching.** Switching never loses or doubles what I typed, or leaves a key stuck down. Holding Shift to type another key never switches.
9. **One mark.** A key that types a mark gives exactly one, Chinese or Western, never both.
10. **Forgotten.** A phrase that I've forgotten is never saved again, unless I choose it again or load a file that has it.
11. **Only that phrase.** Forgetting one phrase never changes what was learned for another.
12. **My choices.** Of two exact phrases for the same letters, the one that I've chosen more often comes first, and at equal counts the commoner does.
13. **Whole syllables.** When I type nothing but whole syllables that can make a sentence, no sentence that changes one of them is put first.
14. **In full.** A dictionary phrase is always offered when I type exactly its pinyin.

## Other rules
[README.md](README.md) gives the keys, the marks, the files and the limits. These are the rest.

### Reading the letters
- The syllables are those that the dictionary uses. One of over six letters is refused, as no pinyin is that long. `lue` and `nue` are the same as `lve` and `nve`, so `lu` and `nu` begin them too.
- Letters are read as initials or unfinished syllables only as far as no split into whole syllables does better. So `xian` is never xia and an initial n. With a full dictionary, 今天 vanishes at `jintia` (jin'ti'a) until the n is typed, and `tam` (ta'm) doesn't find 天安门.
- Reading a whole syllable as the start of a longer one, such as `xi` for xiang, is a guess. a, e and o count as guesses, and not as initials, so `xa` may put the sentence 想啊 before 西安.
- A dictionary or learned phrase whose pinyin is exactly the unselected letters is an exact phrase, however else they split, and even if the dictionary lacks its syllables.
- A syllable with no vowel is an initial too. So `n` alone ranks 嗯 among the phrases that n begins, by count and weight, and a longer line that needs such a syllable keeps its guesses.
- The line is drawn split as the highlighted candidate reads it. Candidates don't depend on the cursor.

### Ranking
- Phrases that cover more letters come first. Then come exact spellings before guesses, and then they go by count and by weight. In a sentence, words with the same pinyin and the same count go by weight too.
- Each text is listed once, for the most letters that it can cover. So in `qinge`, 亲 takes `qing` if the dictionary has that rare reading, and the user has to type `qin'ge`.
- If a dictionary has a phrase twice, its larger weight ranks it. A learned phrase weighs what the dictionary gives it under the same pinyin, or else 0.
- A sentence leads the list only if no single phrase covers more, or as much without a guess.
- A sentence reaches about 64 letters, and its last words are chosen to suit the letters that follow. The rest of a longer line is offered once it's selected, and punctuation commits that rest unconverted.
- If the letters are all whole syllables that can make a sentence, the sentence has no guess, so `woxihua` doesn't give 我喜欢. A single phrase still leads by a guess if its text is the likeliest reading, as 你好 does for `niha`, and then no sentence is offered. Any other line's sentence may guess.

### Learning
- Only committed selections are learned, and never a mark. A line of several selections and up to eight syllables also becomes a new phrase. Nothing learned expires.
- A candidate with the text of a dictionary or learned phrase that fits the same letters counts once for that phrase, and not for its parts. Any other sentence counts for each of its words. Parts that are selected one by one still count for themselves.
- If a learned file has a phrase twice, its counts are added up. A count of 0 ranks as never chosen, but the phrase is still saved, and can be forgotten.

### Forgetting
- Empty text and bytes that aren't UTF-8 have never been learned, so the answer for them is no.
- Forgetting ranks an unfinished line's candidates again. If that changes the list, the highlight goes back to the first candidate.
- A selection made before a phrase was forgotten is still committed, but doesn't teach that phrase, alone or joined to the selections before it. The line teaches all else that it would have, including a longer phrase.
- A forgotten phrase that's chosen again starts from a count of one.

### Keys and the focus
- In a line, a digit with no candidate, including 0, is consumed. Space with no candidates commits the line as it stands.
- When the focus moves, an unfinished line is dropped, since committing it could put it in the wrong field. The mode is kept, and the releases of keys that are still down pass through.
- A tap is a press and release of the same Shift key, neither as a shortcut. A press or repeat of another key between them spoils it, and so does any click or a change of focus or mode. Shift's own repeats and other keys' releases don't. The other Shift key counts as another key, and can begin its own tap.
- Each repeat of a key with a mark gives the mark again.
- Double and single quotes take their turns separately. A change of mode doesn't use or reset a turn, and nor does a quote that passes through.
- `.`, `,` and `:` pass through when the last key pressed or repeated, apart from Shift, was a digit that passed through and wasn't a shortcut. A change of focus or mode ends this, and a click doesn't.

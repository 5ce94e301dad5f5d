# Notes

## Open questions
- Should `n` alone lead with 嗯, if the dictionary spells it so? It's an exact phrase, but the letter is an initial too. For now 嗯 ranks among the phrases that n begins, by count and weight.

## Rules that always hold
1. **One owner.** Each key is either consumed or passed through, exactly once. None is lost or typed twice, and the application is never left with a key stuck down.
2. **Undo.** Undoing a partial selection gives me back exactly the letters that I typed.
3. **Apostrophe.** An apostrophe always forces a syllable break.
4. **What I see.** The candidate that's committed is the one that was displayed at that number.
5. **Passwords.** A password field teaches the engine nothing, and nothing typed there is shown.
6. **No crash.** No key and no dictionary file takes the daemon down.
7. **English.** While I'm in English, the application gets every key that I press, and the engine shows, commits and learns nothing.
8. **Switching.** Switching never loses or doubles what I typed, or leaves a key stuck down. Holding Shift to type another key never switches.
9. **One mark.** A key that types a mark gives exactly one, Chinese or Western, never both.
10. **Forgotten.** A phrase that I've forgotten is never saved again, unless I choose it again or load a file that has it.
11. **Only that phrase.** Forgetting one phrase never changes what was learned for another.
12. **My choices.** Of two exact phrases for the same letters, the one that I've chosen more often comes first, and at equal counts the commoner does.
13. **Whole syllables.** When I type nothing but whole syllables that can make a sentence, no sentence that changes one of them is put first.
14. **In full.** A dictionary phrase is always offered when I type exactly its pinyin.

## Other rules
- The syllables are those that the dictionary uses. One of over six letters is refused, as no pinyin is that long. `lue` and `nue` are the same as `lve` and `nve`, so `lu` and `nu` begin them too.
- Letters are read as initials or unfinished syllables only as far as no split into whole syllables does better. So `xian` is never xia and an initial n.
- A dictionary or learned phrase whose pinyin is exactly the unselected letters is an exact phrase, however else they split. Otherwise a syllable with no vowel counts as an initial, so a line that needs one keeps its guesses.
- Candidates that cover more letters come first. Then come exact spellings before guesses (`xi` for xiang), then what was chosen most often, and then dictionary weight. Each text is listed once.
- A learned phrase weighs what the dictionary gives it under the same pinyin, or else 0. A count of 0 ranks as never chosen, but is still saved. In a sentence, words with the same pinyin and the same count go by weight too.
- A sentence leads the list only if no single phrase covers as much without a guess. It reaches about 64 letters, and its last words are chosen to suit the letters that follow. The rest of a longer line is offered once it's selected.
- If the letters are all whole syllables that can make a sentence, the sentence has no guess, so `woxihua` doesn't give 我喜欢. A single phrase still leads by a guess if its text is the likeliest reading, as 你好 does for `niha`, and then no sentence is offered. Any other line's sentence may guess.
- The line is drawn split as the highlighted candidate reads it. Candidates don't depend on the cursor.
- A digit with no candidate, including 0, is consumed and does nothing. Space with no candidates commits the line as it stands.
- Backspace at the end of the line erases letters added since the last selection before it undoes that. So it goes on erasing while any of them is left, even one that was put in the middle. Right after the selected text, it always undoes.
- Only committed selections are learned. A line of several selections and up to eight syllables also becomes a new phrase. Nothing learned expires. If a learned file has a phrase twice, its counts are added up. In a dictionary, its larger weight ranks it.
- A candidate with the text of a dictionary or learned phrase that fits the same letters counts once for that phrase, and not for its parts. Any other sentence counts for each of its words. Parts that are selected one by one still count for themselves.
- When the focus moves, the releases of keys that are still down pass through.
- When the focus moves, an unfinished line is dropped. Committing it could put it in the wrong field.
- Chinese can't be typed in a password field. Every key goes to the application, since a candidate window would put the password on the screen.
- A phrase isn't offered by its initials or an unfinished syllable when those letters also split into whole syllables. So with a full dictionary, 今天 vanishes at `jintia` (jin'ti'a) until the n is typed, and `tam` (ta'm) doesn't find 天安门.
- a, e and o count as guesses, and not as initials. So `xa` may put the sentence 想啊 before 西安.
- Punctuation converts just the highlighted candidate, so letters beyond a sentence's reach are committed as they are.
- A text that can cover more letters or fewer is listed for the most. So in `qinge`, 亲 takes `qing` if the dictionary has that rare reading, and the user has to type `qin'ge`.
- Telling a repeat from a press is the daemon's duty. If a key is pressed twice with no release between, and only the first press passes through, the application misses its release.

### Modes
- The engine starts in Chinese, and keeps its mode when the focus moves. All instructions give the resulting mode. In both modes, releases follow their presses.
- In a text field, a tap of Shift switches modes on its release. Shift always passes through.
- A tap is a press and release of the same Shift key, neither as a shortcut. A press or repeat of another key between them spoils it, and so does a click or a change of focus or mode. Shift's own repeats and other keys' releases don't.
- The two Shift keys are told apart by their codes. Pressing one spoils the other's tap, and can begin its own. A click spoils a tap even if its number has no candidate.
- The daemon can ask for either mode in any field. Asking for the current one changes nothing, so it doesn't spoil a tap or end a number.
- Switching to English commits an unfinished line and learns from it, just as Enter does.

### Marks
- In Chinese, in a text field, each press or repeat of `, . ? ! : ; \ ( ) < > [ ] ^ _ $` is consumed and commits ， 。 ？ ！ ： ； 、 （ ） 《 》 【 】 …… —— ￥, unless it's a shortcut.
- With a line, the mark follows the highlighted candidate and any letters after it, in the same commit. Marks are never learned.
- `"` gives “ and ” by turns. With no line, `'` gives ‘ and ’ by turns, counted separately. Both go back to opening when the focus moves. A change of mode leaves their turns alone, and so does a quote that passes through.
- `.`, `,` and `:` pass through when the last key pressed or repeated, apart from Shift, was a digit that passed through and wasn't a shortcut. A change of focus or mode ends this, and a click doesn't.

### Forgetting
- The daemon can have one phrase forgotten by its exact text, in any field and either mode. It goes under every pinyin, whether it was typed or loaded, even with a count of 0. Its parts and longer phrases keep their counts, and the dictionary never changes.
- For text that hasn't been learned, the answer is no and nothing changes. That includes empty text, bytes that aren't UTF-8, and a phrase that has only been selected in the unfinished line.
- It takes effect at once, so an unfinished line's candidates are ranked again, and the answer says what to draw. If that changes the list, the highlight goes back to the first candidate. The letters, the cursor and the selections stay.
- A selection made before a phrase was forgotten is still committed, but doesn't teach that phrase, alone or joined to the selections before it. The line teaches all else that it would have, including a longer phrase.
- Choosing the phrase afterward teaches it afresh, with a count of one. So does choosing a sentence that has it as a word, or making the last of the selections that form it.
- Forgetting commits nothing, and leaves the mode, the quotes' turns, a number and a tap of Shift alone.

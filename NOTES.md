# Notes

## Open questions
- **May Chinese be typed in a password field?** Decided no: every key goes to the application, since a candidate window would put the password on the screen.
- **Should punctuation become full-width, as in ，and 。?** The spec doesn't ask for it, so punctuation passes through, and the daemon may convert it.
- **What happens to an unfinished line when the focus moves?** It's dropped. Committing it could put it in the wrong field.
- **Should a phrase be offered when its letters also split into whole syllables?** It isn't. So with a full dictionary, 今天 vanishes at `jintia` (jin'ti'a) until the n is typed, and `tam` (ta'm) doesn't find 天安门. Offering them would lengthen every list.
- **Should a, e and o count as initials?** They count as guesses, so `xa` may put the sentence 想啊 before 西安.
- **Should punctuation convert the whole line?** It takes just the highlighted candidate, so letters beyond a sentence's reach of about 64 are committed as they are. Converting them would commit text that was never shown.
- **Should a text be listed twice if it can cover more letters or fewer?** It's listed once, for the most. So in `qinge`, 亲 takes `qing` if the dictionary has that rare reading, and the user has to type `qin'ge`.
- **Can the daemon always tell a repeat from a press?** That's assumed. If a key is pressed twice with no release between, and only the first press passes through, the application misses its release. Otherwise the engine would have to track the keys that it passes through too.

## Rules that always hold
1. **One owner.** Each key is either consumed or passed through, exactly once. None is lost or typed twice, and the application is never left with a key stuck down.
2. **Undo.** Undoing a partial selection gives me back exactly the letters that I typed.
3. **Apostrophe.** An apostrophe always forces a syllable break.
4. **What I see.** The candidate that's committed is the one that was displayed at that number.
5. **Passwords.** A password field teaches the engine nothing, and nothing typed there is shown.
6. **No crash.** No key and no dictionary file takes the daemon down.

## Other rules
- The syllables are those that the dictionary uses. One of over six letters is refused, as no pinyin is that long. `lue` and `nue` are the same as `lve` and `nve`, so `lu` and `nu` begin them too.
- Letters are read as initials or unfinished syllables only as far as no split into whole syllables does better. So `xian` is never xia'n.
- Candidates that cover more letters come first. Then come exact spellings before guesses (`xi` for xiang), then what was chosen most often, and then dictionary weight. Each text is listed once.
- A sentence leads the list only if no single phrase covers as much without a guess. It reaches about 64 letters, and its last words are chosen to suit the letters that follow. The rest of a longer line is offered once it's selected.
- The line is drawn split as the highlighted candidate reads it. Candidates don't depend on the cursor.
- A digit with no candidate, including 0, is consumed and does nothing. Space with no candidates commits the line as it stands.
- Backspace at the end of the line erases letters added since the last selection before it undoes that. So it goes on erasing while any of them is left, even one that was put in the middle. Right after the selected text, it always undoes.
- Only committed selections are learned. A line of several selections and up to eight syllables also becomes a new phrase. Nothing learned expires. If a learned file has a phrase twice, its counts are added up. In a dictionary, its larger weight ranks it.
- When the focus moves, the releases of keys that are still down pass through.

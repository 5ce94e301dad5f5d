# Notes

## Open questions
- **May Chinese be typed in a password field?** Decided no: every key goes to the application, since a candidate window would put the password on the screen.
- **Should punctuation become full-width, as in ，and 。?** The spec doesn't ask for it, so punctuation passes through, and the daemon may convert it.
- **What happens to an unfinished line when the focus moves?** It's dropped. Committing it could put it in the wrong field.

## Rules that always hold
1. **One owner.** Each key is either consumed or passed through, exactly once. None is lost or typed twice, and the application is never left with a key stuck down.
2. **Undo.** Undoing a partial selection gives me back exactly the letters that I typed.
3. **Apostrophe.** An apostrophe always forces a syllable break.
4. **What I see.** The candidate that's committed is the one that was displayed at that number.
5. **Passwords.** A password field teaches the engine nothing, and nothing typed there is shown.
6. **No crash.** No key and no dictionary file takes the daemon down.

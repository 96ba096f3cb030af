# Reviews

## 2027-01-09, at 46e1d32

One small bug was found, and there are four things for the owner to decide. No wrong par, verdict, count or best was seen.

### What was tried

All of it was on the built site, in Chromium.

- **The rules, proved ones included,** against a model written for this review: 527 random puzzle links of 4, 6 and 8 beats, 732 swaps, 514 saved edits and 236 canceled ones. Pars, refusals, offers, goals, bests, warnings, Copy link and reloads all agreed.
- **Play:** all 16 acts by their hints, 45 deals, setting a puzzle for a friend, and Back and Forward in free play.
- **Odd input:** 24 titles, with punctuation, emoji, right-to-left text, control characters and 3,000 accents, and 16 damaged or padded links.
- **Saved work:** two tabs editing one row, removing a row during its edit or while its tab is away, joining rows, double clicks, and full storage, which says that it couldn't save.
- **Speed and size:** 30 changes of goal in mid-search, a search with the server gone, and the form at 320 wide. The slowest search took 2.6 seconds.

### Bug: one Back after Save can undo the new title

**Input.**

1. Open `/?puzzle=3p33_3p33&goals=gold-tours_ruby-home&title=Zeo&ceiling=6`, and make a swap or win it.
2. In Acts, press its row. The same puzzle is still on screen.
3. In Acts, press Edit on that row, change the title to `Zoë`, and Save.
4. Press Back once.

**The right answer.** The row is still `Zoë`. README.md says of the old title coming back: "Saving from the puzzle's own screen takes that screen's place in the history, so that one Back doesn't do that."

**What it did.** It opened the puzzle as `Zeo`, and the row was saved as `Zeo`, with no warning. The stars and swaps were kept. The same happens with the page's own link once `&fbclid=1` has been added to it, or with a space in its title written as `%20`. With the page's own link unchanged, the title stays `Zoë`.

### For the owner to decide

README.md gives the first three as rules, but each can cost a player something.

1. **Should a saved title outrank an old link's?** Do the ticket's case 2, which names a deal `Tuesday`, and press Back twice. The row is "Untitled puzzle" again, with no warning. Reloading a second tab that had the puzzle open also brings back the old title. The bug above is one case of this.
2. **Should trying a lower ceiling cost stars for good?** Win the ticket's `Zeo` in par, press Start over, and save it with ceiling 5. It goes from three stars to none, though par is still 3 and the winning swaps fit under 5. Saving it with ceiling 6 again doesn't bring them back. Raising a ceiling can cost a star too, by lowering par. The form warns of both, but the ticket says that touching up shouldn't cost stars.
3. **Should Save say that its row has gone?** Open Edit on the won `Zeo` in two tabs, and save the first with ceiling 5. Save the second with just a new title, and it opens with no stars or swaps, as a second row. Save it with ceiling 5 instead, and it replaces the title that the first tab saved. The form warns of neither.
4. **Should "Link copied." move?** At 1280 by 800 it covers Copy link, Hint, Undo, Redo and Start over for 5 seconds, and takes their clicks.

## 2027-01-09, at 0e55c89

This looked where the review above didn't. One more small bug was found, and there are three more things for the owner to decide. No panic, wrong verdict or lost star was seen. The code is unchanged, so that review's bug and questions stand.

### What was tried

All of it was on the released site, in Chromium. Touch, high contrast and a slow processor were emulated.

- **Random use:** about 9,700 clicks, double clicks, taps, keys, Backs and reloads in two tabs, a third of them with the worker's script missing. Some 1,200 times, the saved swaps and bests, the applause and free play's address were checked, and all held.
- **The stage,** against a model written for this review: which hands throw gold and ruby, for 40 beats of 16 patterns with 2 to 8 clubs. Nine acts were also solved by that model, to check what their stories and tips say.
- **Keys:** the shortcuts with nothing focused, behind dialogs, in the siteswap field, with Caps Lock and on a Russian layout, and Undo held down through 260 swaps.
- **Saved work:** restarting the browser, returning by Back to a cached page after another tab has played, an idle second tab on one act, and storage that's refused or damaged.
- **Odd input:** 24 addresses, among them repeated parts, fragments and huge numbers, and a pasted siteswap of 80,000 throws.
- **Screens and size:** touch on small and sideways phones, short windows, print and high contrast. With 500 listed puzzles, Acts opened in 0.4 seconds, or 1.2 at a quarter speed. Memory stayed level over 180 changes of act.

### Bug: canceling an edit wipes a siteswap that's being written

**Input.**

1. Make a swap in any puzzle, so that it's listed, and go to Free play.
2. Type `<4p 3 4p 3|3 4p 3 4p>` in the field, and don't press Juggle it yet. Pause, and step to beat 3.
3. In Acts, press Edit on the row, and then Cancel.

**The right answer.** The field still has what was typed, and the show is still paused on beat 3. README.md says: "Cancel returns to the screen that you came from, as you left it." Opening and closing Acts alone keeps both.

**What it did.** The field went back to `3p 3 3 3p 3 3 | 3p 3 3 3p 3 3`, and Ctrl+Z in it didn't bring the text back. The show was on beat 1. The pattern on the chart was kept, which is all that the ticket asks.

### For the owner to decide

1. **Should the chart work in a light high-contrast theme?** With forced colors on white, open Hot potato and pick Ada's beat 2. The page says "Now pick a ringed throw", but all nine rings are white on white, and the beats' numbers can hardly be seen. In a dark one the chart is fine. In both, the journeys lose their shading, so their key explains nothing.
2. **Should Free play leave the setting form?** Press Free play, Set a puzzle, and Free play again. Nothing happens, and only Cancel leads back. The same button does leave the editing form.
3. **Should the page say when it can't read what was saved?** Cut `steal-my-clubs.scores` short in the browser's storage. The page opens at act 1 with no notice, and the next win starts the scores afresh. The same goes for the acts' swaps and Your puzzles. The old text is kept under a key that ends in `.unread`, but nothing tells the player. This was only seen after damage by hand.

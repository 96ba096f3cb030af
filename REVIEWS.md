# Reviews

## 2027-01-09, at 46e1d32

One small bug was found, and there are four things for the owner to decide. No wrong par, verdict, count or best was seen.

### What was tried

All of it was on the built site, in Chromium.

- **The rules, proved ones included,** against a model written for this review: 527 random puzzle links of 4, 6 and 8 beats, 732 swaps, 514 saved edits and 236 canceled ones. Pars, refusals, offers, goals, bests, warnings, Copy link and reloads all agreed.
- **Play:** all 16 acts by their hints, 45 deals, setting a puzzle for a friend, and Back and Forward in free play.
- **Odd input:** 24 titles, with punctuation, emoji, right-to-left text, control characters and 3,000 accents, and 16 damaged or padded links.
- **Saved work:** two tabs editing one row, removing a row during its edit or while its tab is away, joining rows, double clicks, and full storage, which says that it couldn't save.
- **Speed and size:** 30 changes of goal in mid-search, a search with the server gone, and the form at 320 wide. The slowest search took 2.6 seconds.

### Bug: one Back after Save can undo the new title

**Input.**

1. Open `/?puzzle=3p33_3p33&goals=gold-tours_ruby-home&title=Zeo&ceiling=6`, and make a swap or win it.
2. In Acts, press its row. The same puzzle is still on screen.
3. In Acts, press Edit on that row, change the title to `Zoë`, and Save.
4. Press Back once.

**The right answer.** The row is still `Zoë`. README.md says of the old title coming back: "Saving from the puzzle's own screen takes that screen's place in the history, so that one Back doesn't do that."

**What it did.** It opened the puzzle as `Zeo`, and the row was saved as `Zeo`, with no warning. The stars and swaps were kept. The same happens with the page's own link once `&fbclid=1` has been added to it, or with a space in its title written as `%20`. With the page's own link unchanged, the title stays `Zoë`.

### For the owner to decide

README.md gives the first three as rules, but each can cost a player something.

1. **Should a saved title outrank an old link's?** Do the ticket's case 2, which names a deal `Tuesday`, and press Back twice. The row is "Untitled puzzle" again, with no warning. Reloading a second tab that had the puzzle open also brings back the old title. The bug above is one case of this.
2. **Should trying a lower ceiling cost stars for good?** Win the ticket's `Zeo` in par, press Start over, and save it with ceiling 5. It goes from three stars to none, though par is still 3 and the winning swaps fit under 5. Saving it with ceiling 6 again doesn't bring them back. Raising a ceiling can cost a star too, by lowering par. The form warns of both, but the ticket says that touching up shouldn't cost stars.
3. **Should Save say that its row has gone?** Open Edit on the won `Zeo` in two tabs, and save the first with ceiling 5. Save the second with just a new title, and it opens with no stars or swaps, as a second row. Save it with ceiling 5 instead, and it replaces the title that the first tab saved. The form warns of neither.
4. **Should "Link copied." move?** At 1280 by 800 it covers Copy link, Hint, Undo, Redo and Start over for 5 seconds, and takes their clicks.

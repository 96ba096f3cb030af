# Steal My Clubs

Steal My Clubs is a juggling puzzle that's played in a browser. Ada and Bo repeat a passing pattern, which is shown on a stage and as a looping chart. You pick two throws on the chart, and they exchange where and when they land, which reroutes every catch after them. The aim is to meet goals, such as sending the gold club through all four hands, in as few swaps as you can.

There are sixteen acts to win. You can also play freely with any pattern, set a puzzle for a friend, or have a new one dealt.

## Run it

The game is written in Stet, whose pages are experimental, and it has only been tried in Chromium. Run these commands in this folder.

    stet run --watch    # serves the page, and prints its address
    stet prove          # proves the claims
    stet test           # runs the tests, a few of which need Chromium
    stet test --scripts # also runs the scripts in test/
    stet release        # writes the site to site/dist

## Win your first puzzle

Serve the page, and open it with this at the end of its address:

    /?puzzle=3p333_3p333&goals=gold-passed&ceiling=4

You get "Untitled puzzle", whose goal is to make every throw of the gold club a pass. Its par is 2, which is the fewest swaps that can win it.

The chart has Ada's throws above Bo's, and reads `3p 3 3 3 | 3p 3 3 3`. A number is a throw's height, which is how many beats go by until that club is thrown again. A `p` means that it's passed to the other juggler. The ceiling of 4 is the highest that any throw may go.

1. Click Ada's throw on beat 1, and then Bo's on beat 2. The chart now reads `4p 3 3 3 | 3p 2 3 3`.
2. Click Bo's throw on beat 1, and then Ada's on beat 2. It reads `4p 2 3 3 | 4p 2 3 3`.

Gold now only makes the two `4p` throws, so the applause gives you three stars. Press Acts to choose an act next, or ? to have the chart and the keys explained.

## How far you can trust it

Stet proves the juggling for every pattern. No hand ever catches two clubs at once, a swap never changes the number of clubs, and goals are judged as someone who watched for ever would judge them. It also proves that any puzzle which is set, linked or dealt can be won in its par and in no fewer swaps.

What the page draws, says and does at each button is only tested. So are the acts' pars, the stars, Undo, and reading a link's text. [What's proved](#whats-proved) and [What's only tested](#whats-only-tested) give the whole account, after the rules.

## The rules

### Patterns and swaps

- Both jugglers throw on every beat, right hands and then left. A loop has 4, 6 or 8 beats, and at most 8 clubs.
- A swap splits one circuit of clubs, or joins two. It's only offered if both throws still land after they leave.
- Each pattern has a ceiling, and a swap that would go over it isn't offered, even as a step on the way.
- Gold is the club that Ada throws on the show's first beat, and ruby is Bo's. A swap changes every lap, as if the show had always gone that way, so clubs on the stage glide to their new places.

### Stars and searches

- Par earns three stars, up to two swaps more earns two, and anything longer earns one. Undo and hints cost nothing.
- Puzzles are scored apart from the acts, even one that copies an act, and add nothing to the acts' 48 stars.
- Searches for a par, a hint or a deal run beside the show. If the worker's script can't be loaded, they run on the page itself, which pauses meanwhile.
- Any move on the chart calls off a hint that's still being looked for.

### What the page shows

- With a throw held, a ring means that the swap is legal. So a hint's green ring leaves a throw while it's refused, and the focus is marked by blue corners.
- A 3 peaks above the jugglers' heads, and each higher throw peaks higher still, in view.
- The applause has a row of its own at the top of the stage. The scene shrinks to make room, and the chart stays put.
- In a high-contrast theme, the chart takes the theme's colors, with deeper dyes on a light one, and hardly dims its lines. The journeys' three marks are then an outline, a block and a double oval. The stage stays as it is.

### Free play

- Free play starts from a classic pattern, or from a siteswap that you write.
- It keeps its pattern in the address, and Back returns to the one that a classic or a siteswap replaced. Its Undo and Start over go back only as far as the pattern that was last opened.
- Writing the pattern that's already on the chart only spells it out, so its swaps can still be undone.
- The Free play button leaves any forms that are open, and starts free play afresh at Three-count. But if no form is open and free play already has Three-count on its chart, it changes nothing, so the field, Undo and Redo stay as they are.

### Siteswaps

Free play's field and the `pattern` in a link both take a siteswap such as `<3p 3 3|3p 3 3>`.

- Ada's throws come first, then a `|` or `_`, then Bo's. One pair of `<` `>` may enclose the whole.
- Every digit is a throw, so `12` is a 1 and a 2. A `p` or `P` straight after it makes it a pass.
- Spaces between throws are optional. A dash goes only between two throws, and touches both.
- Each juggler may have 1, 2, 3, 4, 6 or 8 throws, the same number for both. They're repeated to fill the shortest loop of 4, 6 or 8 beats that holds a whole number of repeats, and has at least as many beats as the highest throw.
- The chart, the field and the links that the page makes give the whole loop. Its ceiling is 4 if it has 4 beats, and otherwise 6.

A refusal changes nothing on the chart, and gives just the first of these reasons that applies:

1. It isn't in this form, which includes a juggler with no throws. An example is shown.
2. The rows differ in length. Both counts are given.
3. The length is 5, 7 or over 8.
4. A height is 0 or over 6. The first such throw is named.
5. Throws collide. Two that do are named by their beats in the whole loop, with the hand where they meet.
6. It takes over 8 clubs. The number is given.

### Setting a puzzle

In free play, "Set a puzzle" opens a form on the pattern that's on the chart, which is locked while you set. You choose one to three goals, a ceiling from the highest throw up to free play's, and a title if you like. Par is the fewest swaps that meet all the goals at once under that ceiling, and it's worked out again whenever a goal or the ceiling changes. A puzzle is refused for the first of these that applies:

1. The same goal is there twice.
2. The pattern already meets all the goals.
3. There's no way in 4 swaps or fewer.

### Dealing a puzzle

- Acts deals an Easy, Medium or Hard puzzle, with a par of exactly 2, 3 or 4. A puzzle's applause deals another at the same par, or Easy after a par of 1.
- A deal starts from a classic under any ceiling that a setter could choose, and has no title. It's never the same as an act or a listed puzzle.
- It has two or three goals, at least one of which names gold or ruby. It never asks to get gold into Ada's right hand or ruby into Bo's, where they set off, though a setter or a link may.
- Closing Acts, or leaving the applause, calls off a deal.

### Links

- A puzzle plays as an act does. Its par is worked out whenever its link is opened, and the chart is locked until then.
- Copy link gives a puzzle from its start, or the pattern that you've made in free play.
- "Link copied." takes the place of the line under the chart, or of par in the setting form, so it covers no control and moves nothing. It goes after 5 seconds, or sooner at a move or a change in the form. If the browser won't copy, the link is shown there instead, until such a move or change.
- `/index.html` moves to `/` at once, and keeps its query.

A puzzle's link looks like this:

    /?puzzle=3p-3-3-3p-3-3_3p-3-3-3p-3-3&goals=gold-tours_ruby-home&title=Zo%C3%AB&ceiling=6

`puzzle` is a siteswap, as above. `title` is percent-encoded, and may be left out. `ceiling` is written last, so that a link which has been cut short is refused. `goals` has one to three of these, joined by `_`, and `ruby` can stand in for `gold`:

| Goal | What it asks |
|-|-|
| `gold-reaches-bo-left` | Gold gets into that hand, with `ada` or `bo`, and `left` or `right` |
| `gold-tours` | Gold goes through all four hands |
| `gold-avoids-left` | Gold stays out of both hands on that side, `left` or `right` |
| `gold-home` | Gold stays with its owner |
| `gold-passed` | Every throw of gold is a pass |
| `gold-stolen-2` | The other juggler catches gold at least 2 to 5 times as often |
| `apart` | Gold and ruby are on separate circuits |
| `all-tour` | Every club goes through all four hands |
| `circuits-3` | There are exactly 1 to 8 circuits |
| `passes-4` | There are exactly 0 to 16 passes in each lap |

A refused link saves nothing, and gives the first reason that applies: a part that's there twice, its siteswap, its ceiling, a goal that doesn't exist, the number of goals, the title's length, and then the three reasons of setting.

### What the browser keeps

- The browser keeps each act's best score, and the swaps that are on its chart. So an act opens as you left it, won or not, and Undo takes those swaps back. If two tabs play one act, the last to move is the one that's kept.
- Two puzzles are the same if they have the same whole loop, ceiling and goals, in any order. They share one best and one set of kept swaps.
- "Your puzzles", in Acts, lists those that you've made a swap in, the latest first. Undo, Redo and Start over don't count as swaps. Each shows its goals, pattern and ceiling too, which tells untitled ones apart.
- Removing one asks first, and then forgets its best and its swaps. If it's open in any tab, it goes back to its start.
- Whatever an earlier version of the page saved still opens.

### Editing a puzzle

Each row of Your puzzles has an Edit button, which opens the setting form on that puzzle's starting pattern, with its goals, ceiling and title filled in. The choices, the search for par and the refusals are those of setting, so the ceiling can go back up to free play's. The pattern can't be edited, and nor can acts.

Nothing that's saved changes until Save, which is offered only for choices that have a par, with a title that fits. It puts the edited puzzle in that row's place, and opens it.

- A new title, or the same goals in another order, keeps the best and the swaps.
- Other goals or another ceiling keep the swaps, up to the first that would go over the ceiling.
- A best has to be a number of swaps that really wins. So it's kept if the edit only removes goals or raises the ceiling, and otherwise dropped. If the kept swaps win the edited puzzle, they count as a win of it. Stars go by the new par.
- If the edit makes it the same puzzle as another row, the two become one, in the edited row's place and under its title. That has the better best, and the other row's swaps if it has any.
- The form says beforehand if Save would cost stars or swaps, or join two rows.
- If the row has gone meanwhile, as in another tab, Save lists the puzzle first, and brings back nothing that was forgotten.
- A link from before a change of goals or ceiling still opens the puzzle as it was. Saving from the puzzle's own screen takes that screen's place in the history.
- A tab that has the old goals or ceiling open goes back to its start, as if the puzzle had been removed.

### Leaving a form

- Opening either form and canceling it loses nothing that was typed or played before. The screen that you came from is as you left it: its chart, Undo and Redo, a siteswap that's half written, and the show, on the same beat and paused or playing as it was. Only a change of tempo lasts.
- Cancel drops what was chosen in the form, and so does going to another screen or reloading.
- Edit can be pressed over the setting form, and Cancel returns to that.
- It can be pressed over another row's edit too. Cancel returns to that edit if anything had been changed in it, and otherwise to the screen beneath.

### Titles

- A title has up to 40 characters, counted as a reader sees them, so a letter with its accents or a family emoji is one. Spaces at its ends are dropped.
- Until a title is saved for it, a puzzle takes the title of the link that was last opened, even if that has none. That also goes for a puzzle that was set with a title, and for a row that an earlier version kept with no saved title.
- Save, in Edit, saves the title that's in the form, even if it's empty or unchanged, and that outranks any link's. However the puzzle is then opened, in any tab of this browser, its row, its heading, the tab's title and Copy link have the saved title. The address stays as it was opened.
- No link, reload, Back, Forward or swap changes a saved title. It lasts until the puzzle is edited again or removed, or is set in free play with a title and played with Play it. Then that title is the saved one.

## What's proved

The claims about catches, circuits and goals are measured against the show as someone would see it who watched for ever. site/src/endless.stet defines that from a pattern's landings, with none of the game's code, and `Goal.is_seen_in` says what each goal means there. Those definitions are taken on trust, so read them first.

These are proved for every pattern:

- No hand catches two clubs on one beat, however long the pattern runs.
- Every throw lands after it leaves, and none is over the ceiling.
- Two different throws can be swapped exactly when both would still land after they leave, and stay within the ceiling. That includes swaps across the end of the loop.
- A swap exchanges those two landings and changes no other. It's the same whichever throw is picked first, and making it again undoes it.
- A swap never changes the number of clubs, counted as those that it takes to juggle the pattern for ever. The list of clubs that the stage draws has that many.
- A club's circuit is exactly the throws that it will ever make, by where they really land. The list of circuits has each throw on just one.
- A swap splits the two throws' circuit if they share one, and otherwise joins their circuits. Every other circuit stays as it was.
- All ten kinds of goal get the verdict that watching for ever would give, and a set of goals is met just when each one is. Shares of the catches are counted each time that the prize is back where it began.
- Any throw can be picked up, and a refused swap keeps hold of it. With a throw held, the swaps on offer are exactly the legal ones. Picking one makes that swap, adds one to the count, and records rightly whether it split or joined. Any other pick, a hint, or letting go changes neither the pattern nor the count.
- Two rows of throws give exactly the pattern that they spell, repeated to fill the shortest loop, with the ceiling above and at most 8 clubs. Or else they're refused for the first of reasons 2 to 6 under Siteswaps that applies, with true counts, throws and hand. That's measured against the definitions at the end of site/src/siteswap.stet. Turning text into those rows is only tested.
- The search behind pars and hints returns swaps that win, and no shorter run does. If it returns none, no run within its limit wins.
- Every puzzle that's accepted, whether it was set, linked or dealt, can be won in exactly its par and in no fewer swaps, and that par is from 1 to 4. Any other is refused for the first of its three reasons that's true. Reading its pattern, ceiling and goals from a link or the form is only tested.

These are proved of Your puzzles:

- Opening, playing or removing a puzzle changes no other puzzle's row. A swap puts it first, its best is the fewest swaps that it has been won in, and removing it leaves nothing.
- Saving an edit puts the edited puzzle and its par in that row's place. No other row changes, unless the edit joins the two.
- A new title, or the same goals in another order, keeps the best and the swaps.
- An edit that only removes goals or raises the ceiling never worsens the best. It can still cost stars, since par may fall.
- Saving an edit makes its title the row's saved one. Opening a puzzle, swapping and winning never change a saved title, or give a row one. Setting a puzzle replaces it just when there's both a saved title and a new one.
- A row, or a link to its puzzle, is given the saved title if there is one. Otherwise the link keeps its own.
- No edit makes up a best. If the saved bests were real wins, then the edited puzzle can really be won in its best, which never beats par.

It's proved that a deal has its level's par, and never asks to get gold into Ada's right hand or ruby into Bo's. The dealer also checks that it has two or three goals, names a prize, and isn't an act or a listed puzzle. It's proved that no deal skips those checks, but the checks themselves are only tested. Nor is it proved that the dealer always finds a puzzle.

A few things are checked as the page runs, and would panic if they failed: that a picked throw is on the chart, that there's a color for each circuit, and that each throw has a club and each club a throw.

## What's only tested

No claim says what the page draws or says, how many stars a score earns, or that a button calls the right function.

- Plain models are the check on Undo, Redo and Start over, the rings and previews, each club's place on the stage, reading siteswaps, the swaps that an edit keeps, and the titles that the page shows. The game's model is site/src/plain.tests.
- A search of every shorter run of swaps checks each act's par, and following the hints has to win every act in par.
- Drawn runs check the count, stars and best on the page, that swaps outlast a reload or Back, and that Cancel loses nothing. Drawn puzzles have to read back exactly from their links.
- Examples check the keys, the wording, the forms and their warnings, dealing, sharing a list between tabs, and opening old saved data.
- Chromium checks what covers what at several widths, and the chart's contrast in its emulated high-contrast themes, where a mark needs 3 and text 4.5. No screen reader was used.

The proofs about Your puzzles rely on telling whether two puzzles are the same, on writing the link that a row keeps, and on telling the list of each swap, win and Play it. Those are only tested. So is what follows other goals or another ceiling: which swaps are kept, that they count as a win if they meet the goals, and what two joined rows keep.

Speed was measured by hand in Chromium. The slowest search that was found took 3 seconds, and the slowest of 600 deals took a quarter of a second.

## The code

It's all in site/src. To learn what's on screen, read app.stet, which chooses a screen by the address, and then forms.stet, which has the forms that can cover it.

| Part | Files |
|-|-|
| Rules | hands, pattern, circuits, goals, clubs |
| What they're proved against, and the lemmas | endless, proofs/ |
| Acts and patterns | acts, classics, solver, attempt, siteswap, notation |
| Puzzles | puzzle, goal_kinds, choices, puzzle_link, dealer, shelf, revision |
| Geometry and words | point, chart_layout, motion, wording, goal_wording, puzzle_wording |
| What the browser keeps | progress, saved_puzzles |
| Other shared state | screens, playback, keys, background |
| The frame and its dialogs | app, playbill, your_puzzles, help |
| Screens | act_screen, puzzle_screen, free_play, dropped |
| Forms | forms, setter, editor, puzzle_form, choice_fields |
| Their parts | performance, challenge, theater, board, chart, stage, performers, scenery, journeys, applause, dealing, sharing |
| Tests that span several files | canceling, keeping, layout, random_use, titles |
| What the tests share | plain, playing, samples, sample_puzzles |

Other tests are beside the file that they test. The proofs/ folder at the top has proofs that `stet prove` saved, and test/ has node scripts that drive the built site in Chromium.

The page uses Stet's look, icons, dialogs, menus, tooltips, shortcuts and undo. It leaves out toasts, which float over the page, since on a phone any place in the window may have a button or a throw. It also leaves out extra/zoomable, since the chart is laid out to fit a phone whole, and tabs, since the acts and free play are links with their own addresses. Your puzzles is a list of links like the acts, with nothing to sort or filter, so it isn't an extra/data_table. The setter's short lists are the browser's own selects, and not comboboxes.

// The puzzle that a link gives.
import ./attempt { Attempt }
import ./background
import ./challenge { Challenge }
import ./dealer { level_after }
import ./dealing { DealButtons }
import ./dropped { Dropped }
import ./goals { are_met }
import ./performance { Performance }
import ./puzzle { Puzzle }
import ./puzzle_link { Link }
import ./puzzle_wording
import ./saved_puzzles
import ./screens
import ./sharing { CopyLink }
import ./theater { Rehearsal }

const refusal = "That puzzle can’t be played."

pub view PuzzleScreen(query: Str) {
  match puzzle_link.read(query) {
    :accepted(link) => <Opening
      key={(query, screens.fresh_starts)}
      link={saved_puzzles.shelf.titled(link)}
    />
    :refused(flaw) => <Dropped message={refusal} reason={puzzle_wording.describe_flaw(flaw)}/>
  }
}

// Anyone can write a link, so its puzzle is judged as a setter's is. The show that fills the wait
// is a performance of its own, so that play begins on beat 1 however long the search took.
view Opening(link: Link) {
  var verdict = screens.known_verdict(link.draft)

  task judge {
    run while @verdict is none

    draft = link.draft
    @verdict = await background.run(() => draft.judge())
  }

  match @verdict {
    none => <Performance>
      <Rehearsal pattern={link.draft.start}>
        <Heading title={link.title}/>
        <p class="row" role="status"><span class="spinner"></span>{puzzle_wording.searching}</p>
      </Rehearsal>
    </Performance>
    some(:accepted(puzzle)) => <Playing puzzle={puzzle} link={link}/>
    some(:refused(objection)) => <Dropped
      message={refusal}
      reason={puzzle_wording.describe_objection(objection)}
    />
  }
}

view Playing(puzzle: Puzzle, link: Link) {
  live entry = saved_puzzles.shelf.entry(link)
  var attempt = Attempt.resumed(puzzle.draft.start, @entry?.route else [])

  // This is how a row that has no saved title takes the one that was last opened.
  task keep_link { saved_puzzles.keep_link(link, puzzle.par) }

  task keep_route {
    restart on @attempt.route()

    saved_puzzles.keep_route(
      link,
      puzzle.par,
      @attempt.route(),
      is_swap: @attempt.news is :split | :joined,
      is_won: are_met(puzzle.draft.goals, @attempt.pattern()),
    )
  }

  // Otherwise the next swap would save the swaps that were to be forgotten.
  task start_afresh_when_removed {
    loop {
      await until @entry is not none
      await until @entry is none
      @attempt = Attempt(puzzle.draft.start)
    }
  }

  <Challenge
    attempt={edit @attempt}
    goals={puzzle.draft.goals}
    par={puzzle.par}
    best={@entry?.best}
  >
    view heading() { <Heading title={link.title}/> }
    view encore() {
      <DealButtons class="primary small" levels={[level_after(puzzle.par)]}/>
    }
    <CopyLink query={link.query()}/>
  </Challenge>
}

view Heading(title: Str) {
  <title>"{puzzle_wording.heading(title)} · Steal My Clubs"</title>
  <hgroup>
    <p class="eyebrow">"Puzzle"</p>
    <h1 dir="auto">{puzzle_wording.heading(title)}</h1>
  </hgroup>
}

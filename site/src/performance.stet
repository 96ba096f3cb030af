// A screen's show. It begins on beat 1 when it appears, and not again after a form has covered it.
import ./forms { Coverable }
import ./playback

pub view Performance(children: view()) {
  task open_the_show { playback.rewind() }

  <Coverable>children()</Coverable>
}

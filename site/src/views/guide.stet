// The dialog that teaches the game.
import icons { Icon }
import widgets/dialog { Dialog }
import widgets/shortcuts
import widgets/tabs
import ../keyboard
import ./mark { Mark }
import ./practice { Practice }

table Topic | title: Str {
  rack      | "The rack"
  puzzle    | "The puzzle"
  tricks    | "Tricks"
  suppose   | "Supposing"
  keys      | "Keys"
}

pub view Guide(on.close) {
  var topic = Topic.rack

  <Dialog class="guide" aria-label="How to play" on.close={on.close()}>
    <header>
      <h2>"How to play"</h2>
      <button class="ghost icon" aria-label="Close the guide" on.click={on.close()}>
        <Icon name={icons.x}/>
      </button>
    </header>
    <tabs.Tabs
      id="topics"
      aria-label="Topics"
      items={Topic.all}
      selected={@topic}
      on.select={@topic = value}
    >
      view label(item) { {item.title} }
    </tabs.Tabs>
    <tabs.Panel id="topics">
      match @topic {
        :rack => <TheRack/>
        :puzzle => <ThePuzzle/>
        :tricks => <Tricks/>
        :suppose => <Supposing/>
        :keys => <Keys/>
      }
    </tabs.Panel>
  </Dialog>
}

view TheRack() {
  <p class="lead">
    "Each clean pan takes the place of the " <b>"first larger pan"</b> " on the top shelf. "
    "That pan drops a shelf, and does the same there. A pan that finds nothing larger "
    <b>"joins the end"</b> " of its shelf, and the minute is chalked in that slot of the log."
  </p>
  <Practice/>
}

view ThePuzzle() {
  <p class="lead">
    "The shift is over, and you have fragments of three records. Fill in the rest. "
    "There’s exactly one answer, and reasoning will reach it."
  </p>
  <dl class="points">
    <dt>"The washing order"</dt>
    <dd>"One pan was washed each minute, and each size appears once."</dd>
    <dt>"The rack"</dt>
    <dd>"This is where the pans stood at closing time. Sizes grow to the right and downward."</dd>
    <dt>"The log"</dt>
    <dd>
      "It has the rack’s shape, and gives the minute in which each slot first held a pan. That may "
      "not be the pan that ended up there. Minutes grow to the right and downward too."
    </dd>
    <dt>"Writing"</dt>
    <dd>
      "Clues have a solid backing, and can’t be changed. If you write a number that you’ve used "
      "elsewhere in the same grid, it moves. Notes are for when you aren’t sure."
    </dd>
    <dt>"The last number"</dt>
    <dd>
      "When writing a number leaves its grid with one blank and no supposition’s mark, the page "
      "writes the missing number, even if it’s out of order. You can change it like any entry of "
      "yours, and one Undo takes back both."
    </dd>
  </dl>
}

view Tricks() {
  <dl class="points">
    <dt>"Sort"</dt>
    <dd>
      "Slot A always holds 1, and the largest number is always at the end of both a row and a column."
    </dd>
    <dt>"Rewind"</dt>
    <dd>
      "Find the last minute in the log, and lift the pan in that slot. It was bumped by the "
      <b>"largest smaller pan"</b> " on the shelf above, so swap them, and carry on up. The pan "
      "that comes off the top is the one that was washed. You can often do this without knowing the sizes."
    </dd>
    <dt>"Replay"</dt>
    <dd>"If you know how the order starts, put those pans away and see which slots fill."</dd>
    <dt>"Suppose " <small>"from Lunch on"</small></dt>
    <dd>
      "With two or three possibilities left, try each, and rewind or replay until something breaks. "
      "The Suppose button keeps a trial apart from your sure work."
    </dd>
    <dt>"Next minute " <small>"from Dinner on"</small></dt>
    <dd>
      "Minute 5 fills a lower shelf than minute 4 exactly when its pan is the smaller of the two. So it goes for any two minutes in a row."
    </dd>
    <dt>"Next size " <small>"from Dinner on"</small></dt>
    <dd>
      "Pan 5 ends on a lower shelf than pan 4 exactly when it’s washed the earlier of the two. So it goes for any two sizes in a row."
    </dd>
  </dl>
}

view Supposing() {
  <p class="lead">
    "To try a possibility, press Suppose and play on. Up to three suppositions can be open, each "
    "inside the last."
  </p>
  <dl class="points">
    <dt>"Suppose " <kbd>"S"</kbd></dt>
    <dd>"Opens one, and changes no number or note."</dd>
    <dt>"Drop " <kbd>"D"</kbd></dt>
    <dd>
      "Ends the innermost, and puts every number and note back as it was when that one began."
    </dd>
    <dt>"Keep " <kbd>"K"</kbd></dt>
    <dd>
      "Ends the innermost. Its changes now belong to the one around it, or are ordinary work. "
      "Winning keeps them all."
    </dd>
    <dt>
      "Marks " for number in 1..=3 { <Mark number={number}/>" " }
    </dt>
    <dd>
      "A cell whose number has changed is marked, even if it’s now blank. One, two or three dots "
      "say which supposition changed it last."
    </dd>
    <dt>"What broke"</dt>
    <dd>
      "A line by the pad says how many are open, and whether a grid is out of order, rewinding or "
      "replaying objects, or the board is full but unsolved. It never looks at the answer, so a "
      "wrong guess may not have broken yet. Nothing is dropped for you."
    </dd>
    <dt>"Hint"</dt>
    <dd>
      "It points out an unmarked wrong entry first. For a marked one, it offers to drop that "
      "supposition and any inside it."
    </dd>
    <dt>"Going back"</dt>
    <dd>
      "Suppose, Keep and Drop are each one step for Undo. Open suppositions are saved with their "
      "shift, but aren’t in its link. Start over clears them too."
    </dd>
  </dl>
}

view Keys() {
  <p class="lead">
    "Type a number to write it. Press " <kbd>"0"</kbd> " for 10, " <kbd>"-"</kbd> " for 11 and "
    <kbd>"="</kbd> " for 12. In ink, you can also type both digits quickly. "
    "With Notes on, each key is one note."
  </p>
  <shortcuts.Sheet commands={keyboard.commands}/>
}

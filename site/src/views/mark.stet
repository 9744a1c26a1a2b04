// A supposition's mark. It has dots to count, since a digit could be taken for a note.

pub view Mark(number: Int) {
  <span class="mark" class.second={number == 2} class.third={number == 3} aria-hidden="true">
    for _dot in 0..number { <i></i> }
  </span>
}

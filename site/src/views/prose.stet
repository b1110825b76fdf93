// Text in which each hat's name has its color.
import ../trail { Color }

pub view Prose(text: Str) {
  for at, word in text.split(' ').list() key at {
    if at > 0 { " " }
    if color_in(word) is some(color) {
      <b class="hat-name hat-{color.name}">{word[..color.name.size]}</b>
      {word[color.name.size..]}
    } else {
      {word}
    }
  }
}

fn color_in(word: Str) -> Color? {
  Color.all.first_where(color => word.lower_ascii().starts_with(color.name))
}

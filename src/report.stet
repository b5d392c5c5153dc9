// Words things for the editor.
import io
import printf
import ./card { CardFile, Obstacle }

// A name on a card may hold characters that a terminal would act on.
pub fn say(line: Str) { Console.print(printf.replace_control_chars(line)) }

pub fn warn(line: Str) {
  io.print_error("cardclear: {printf.replace_control_chars(line)}")
}

pub fn size_text(bytes: Int) -> Text { printf.format_size(bytes, :decimal) }

pub fn amount_text(files: [CardFile]) -> Text {
  "{files.size.with_noun("file")}, {size_text(files.sum(file => file.content.size))}"
}

pub fn say_obstacles(obstacles: [Obstacle]) {
  for obstacle in obstacles {
    what = if obstacle.path.is_empty() { "the card" } else { obstacle.path }
    say("  can't read {what}: {obstacle.reason}")
  }
}

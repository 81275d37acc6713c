// Collections for the tests to assemble.
import ./ends { EdgeJoin, End }

// Reads "2.1" as edge 1 of sherd 2.
pub fn end(text: Str) -> End {
  [sherd, edge] = text.split('.').list() else panic("not an end")
  End { sherd: u32(number(sherd)), edge: u8(number(edge)) }
}

// Reads joins such as "0.0-1.0 (90), 1.1-2.0 (80)".
pub fn joins(text: Str) -> List<EdgeJoin> {
  if text.is_empty() { return [] }
  text.split(',').map(join => {
    [a, b, score] = join.replace("-", " ").words().map(word => "{word}") else panic("not a join")
    EdgeJoin { a: end(a), b: end(b), score: u32(number(score[1..score.size - 1])) }
  })
}

fn number(text: Str) -> Int { text.to_int() else panic("not a number") }

// Small graphs of needs for generated tests, and a slow, plain way to follow them.
import ./needs { Needs }

pub const document_count = 7
pub type Number = Int where 0 <= it < document_count

pub fn needs_from(links: [(Number, Number)]) -> Needs {
  Needs {
    direct: List.filled_by(document_count, document => {
      links.filter(link => link.0 == document).map(link => Size(link.1))
    }),
  }
}

// `result[a][b]` says whether a is b or needs it, however indirectly.
pub fn closure(links: [(Number, Number)]) -> List<List<Bool>> {
  var leads = List.filled_by(document_count, a => List.filled_by(document_count, b => a == b))
  for _ in 0..document_count {
    for (a, b) in links {
      for c in 0..document_count {
        if leads[b][c] { leads[a][c] = true }
      }
    }
  }

  leads
}

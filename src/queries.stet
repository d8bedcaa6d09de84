// The parts of a query string that several routes share.
import server/http

// A Bool in a query would also take other words, such as "1".
pub table Flag | is_true: Bool {
  yes          | true
  no           | false
}

pub Flag is http.Query {
  yes as "true"
  no as "false"
}

type PageSize = Int where 1 <= it <= 1_000
pub data PageQuery is http.Query { cursor: Text = "", limit: PageSize = 100 }

// Makes each of the protocol's requests once, and checks that its reply makes sense.
import ./failure { Failure }
import ./link { Link }
import ./protocol { Name, Summary }

pub fn list(edit link: Link) -> List<Summary> {
  link.request("LIST\n")
  var summaries = List<Summary>()
  while link.read_line() is some(line) {
    summary = protocol.parse_summary(line) else fail Failure.bad_reply
    if summaries.last() is some(last) and last.name >= summary.name { fail Failure.bad_reply }
    summaries.push(summary)
  }

  summaries
}

pub fn delete(edit link: Link, name: Name) {
  link.request("DELETE {name}\n")
  link.read_ok()
}

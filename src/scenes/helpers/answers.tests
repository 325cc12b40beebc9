// Reads figures and refusals from the server's JSON.
import json
import server/scenarios { Reply }
import /src/grid { Percent }

pub fn percent_at(reply: Reply, field: Str) -> Percent {
  json.decode<Percent>(reply.json_at(field))
}

pub fn alone_and_added(outlook: Reply, boat: Int) -> (Percent, Percent) {
  figures = "boats.{boat - 1}"
  (percent_at(outlook, "{figures}.alone_percent"), percent_at(outlook, "{figures}.adds_percent"))
}

// Why a pattern was refused, and how many legs would fit.
pub fn refusal(reply: Reply) -> (Text, Int) {
  expect reply.status() == 422
  (reply.text_at("error"), reply.int_at("legs_that_fit"))
}

pub fn is_conflict(reply: Reply, code: Str) -> Bool {
  reply.status() == 409 and reply.text_at("error") == code
}

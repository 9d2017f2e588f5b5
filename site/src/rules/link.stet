// What a page's address says of a wall. A query is the part of it between the "?" and any "#".
import ./level { Level, SurpriseNumber, surprise, tour }

// A link holds a level and nothing else, so it can't carry paint or a score.
pub type Link = absent | bad | to(Level)

pub fn query_for(level: Level) -> Text {
  if level.surprise_number() is some(number) { "surprise={number}" } else { "wall={level.seed}" }
}

pub fn Link.of_query(query: Str) -> Link {
  spec naming = query.parts('&').filter(part => names_a_wall(part))
  claim (result == :absent) == naming.is_empty()
  claim if result is :to(level) { naming.size == 1 and naming[0] == query_for(level) }

  // No link makes up a level, such as one with more balloons or an easier par.
  claim if result is :to(level) { Level.of_seed(level.seed) == level }

  match query.split('&').list().filter(part => names_a_wall(part)) {
    [] => :absent
    [part] => if level_in(part) is some(level) { :to(level) } else { :bad }
    else => :bad
  }
}

fn names_a_wall(part: [u8]) -> Bool {
  name = part.cut('=').0
  name == "wall" or name == "surprise"
}

fn level_in(part: Str) -> Level? {
  (name, digits) = part.cut('=')
  number = try digits?.to_int()
  level = if name == "wall" {
    try tour.first_where(level => level.seed == number)
  } else {
    surprise(try SurpriseNumber.of(number))
  }

  // A number that's written any other way, such as "07" or "+7", doesn't count.
  if query_for(level) == part { level } else { none }
}

// Every wall has a link, which leads back to that very wall.
pub proof fn leads_back(number: SurpriseNumber) {
  claim every level in tour { Link.of_query(query_for(level)) == :to(level) }
  claim Link.of_query(query_for(surprise(number))) == :to(surprise(number))

  query = query_for(surprise(number))
  prove query == "surprise={number}"
  prove not query.has('&')
  prove query.parts('&') == [query]
  prove query.cut('=').0 == "surprise"
  prove query.cut('=').1 == "{number}"
  prove names_a_wall(query)
  prove level_in(query) == surprise(number)
}

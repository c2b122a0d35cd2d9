// How the names of majors, courses and groups are compared. The records can't say whether "cs" and
// "CS" are one name, so it's a mistake to have both where that would matter.
import ./mistakes { refuse }
import ./records { Records }
import ./rules {
  is_respelling, is_spelled_twice, spells_courses_one_way, spells_groups_one_way,
  spells_majors_one_way,
}

// A blank course or group is the same as none.
pub fn unless_blank(name: Text?) -> Text? {
  if name is some(written) and written.is_blank() { none } else { name }
}

// What all the spellings of one name have in common.
fn plain_form(name: Str) -> Text { name.trim_chars(" ").lower_ascii() }

pub fn check_spellings(office: Records) {
  claim if succeeds {
    spells_majors_one_way(office)
      and spells_courses_one_way(office)
      and spells_groups_one_way(office)
  }

  check_majors(office)
  check_courses(office)
  check_groups(office)
}

// No student may have one spelling of a major if a section has a reservation for another.
fn check_majors(office: Records) {
  claim if succeeds { spells_majors_one_way(office) }

  // For each major's plain form, its known in order, each with the first section that has it.
  var reserved = Map<Text, Map<Text, Text>>()
  for at, section in office.sections {
    invariant every done in office.sections[..at] {
      every kept, _ in done.reserved { has_spelling(reserved, kept) }
    }

    for spelling, _ in section.reserved {
      invariant every done in office.sections[..at] {
        every kept, _ in done.reserved { has_spelling(reserved, kept) }
      }

      invariant every kept, _ in section.reserved {
        _rest.has(kept) or has_spelling(reserved, kept)
      }

      edit known = reserved.get_or_insert(plain_form(spelling), Map())
      if not known.has(spelling) { known[spelling] = section.id }
    }
  }

  for at, student in office.students {
    invariant every done in office.students[..at] {
      every kept: Text {
        if done.major is some(major) and has_spelling(reserved, kept) {
          not is_respelling(major, kept)
        }
      }
    }

    major = student.major else continue
    known = reserved.get(plain_form(major)) else continue
    for spelling, section in known {
      if spelling != major {
        refuse(:student(student.id), :respelled_major(major, spelling, section))
      }
    }
  }
}

spec fn has_spelling(reserved: Map<Text, Map<Text, Text>>, major: Text) -> Bool {
  reserved.get(plain_form(major)) is some(known) and known.has(major)
}

fn check_courses(office: Records) {
  claim if succeeds { spells_courses_one_way(office) }

  courses = office.sections.map(section => Mention { name: section.course })
  found = first_respelling(courses) else return
  refuse(
    :section(office.sections[found.at].id),
    :respelled_course(found.name, found.spelling, office.sections[found.earlier].id),
  )
}

fn check_groups(office: Records) {
  claim if succeeds { spells_groups_one_way(office) }

  groups = office.requests.map(request => Mention { name: request.group, owner: request.student })
  found = first_respelling(groups) else return
  refuse(:request(found.at + 1), :respelled_group(found.name, found.spelling, found.earlier + 1))
}

// A name is compared only with those that have the same owner. A group is one student's, but a
// course has no owner, since it's the same for everyone.
data Mention { name: Text?, owner: Text? = none }

// The `name` at one position has another `spelling` at an `earlier` one.
data Respelling { at: Size, name: Text, earlier: Size, spelling: Text }

fn first_respelling(mentions: [Mention]) -> Respelling? {
  claim if result is none {
    every a in mentions {
      every b in mentions { a.owner != b.owner or not is_spelled_twice(a.name, b.name) }
    }
  }

  // For each owner and plain form, where it first is, and how it's spelled there.
  var first = Map<(Text?, Text), (Size, Text)>()
  for at, mention in mentions {
    invariant every done in mentions[..at] {
      if unless_blank(done.name) is some(name) {
        first.get((done.owner, plain_form(name))) is some(entry) and entry.1 == name
      }
    }

    name = unless_blank(mention.name) else continue
    (earlier, spelling) = first.get_or_insert((mention.owner, plain_form(name)), (at, name))
    if spelling != name { return Respelling { at, name, earlier, spelling } }
  }

  none
}

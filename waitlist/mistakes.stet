// The mistakes for which records are refused, and the message for each.

// The part of the records that has a mistake. Requests are counted from 1.
pub type Source = section(Text) | student(Text) | request(Size)

pub type Mistake =
  | repeated_id
  | unknown_section(Text)
  | unknown_student(Text)
  | repeated_section(Text)
  | too_many_reserved
  | lab_has_labs(Text)
  | not_its_lab(Text)
  | drops_what_it_adds
  | different_drops(earlier: Size)
  | added_twice(earlier: Size, section: Text)
  | lecture_and_lab(earlier: Size)
  | respelled_major(major: Text, spelling: Text, section: Text)
  | respelled_course(course: Text, spelling: Text, section: Text)
  | respelled_group(group: Text, spelling: Text, earlier: Size)

pub data InvalidRecords { source: Source, mistake: Mistake }

pub InvalidRecords is Shown {
  fn text(self) -> Text {
    source = match @source {
      :section(id) => "section {id}"
      :student(id) => "student {id}"
      :request(number) => "request {number}"
    }

    mistake = match @mistake {
      :repeated_id => "its id is used twice"
      :unknown_section(id) => "there's no section {id}"
      :unknown_student(id) => "there's no student {id}"
      :repeated_section(id) => "it lists {id} twice"
      :too_many_reserved => "it reserves more places than it has"
      :lab_has_labs(id) => "its lab {id} requires a lab too"
      :not_its_lab(id) => "{id} isn't a lab of the section that it adds"
      :drops_what_it_adds => "it drops the section that it adds"
      :different_drops(earlier) =>
        "it doesn't drop the same sections as request {earlier} in its group"
      :added_twice(earlier, id) => "request {earlier} adds {id} too, and one of them is in a group"
      :lecture_and_lab(earlier) => "it and request {earlier} put a lecture and its lab in one group"
      :respelled_major(major, spelling, id) =>
        "its major \"{major}\" is spelled \"{spelling}\" in section {id}"
      :respelled_course(course, spelling, id) =>
        "its course \"{course}\" is spelled \"{spelling}\" in section {id}"
      :respelled_group(group, spelling, earlier) =>
        "its group \"{group}\" is spelled \"{spelling}\" in request {earlier}"
    }

    "{source}: {mistake}"
  }
}

pub fn refuse(source: Source, mistake: Mistake) -> never { fail InvalidRecords { source, mistake } }

// Turns today's records, and the report on them, into the records for the next run.
import ./records { Records, Student }
import ./reports { Report }

pub fn next_records(office: Records, report: Report) -> Records {
  var students = List<Student>()
  for at, student in office.students {
    students.push(Student { ..student, enrolled: report.schedules[at].sections })
  }

  waiting = Set.of(report.waiting.map(entry => entry.request))
  var requests = List<records.Request>()
  for at, request in office.requests {
    if waiting.has(at + 1) { requests.push(request) }
  }

  Records { sections: office.sections, students, requests }
}

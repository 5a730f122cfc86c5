import time { Date }
import server/scenarios
import ./courses
import ./helpers/classroom { Classroom, afternoon, at, march }
import ./helpers/users { signed_in }
import ./main { play }
import ./sheet

with scenarios

test "hours are cut into whole slots, and what's left over is dropped" {
  play(() => {
    algebra = Classroom()
    expect algebra.post(Hours { ..afternoon(), minutes: 25 }) == 2
    expect algebra.lines().map(line => "{line.slot.span.starts} to {line.slot.span.ends}") == [
      "2027-03-01T14:00:00.000Z to 2027-03-01T14:25:00.000Z",
      "2027-03-01T14:25:00.000Z to 2027-03-01T14:50:00.000Z",
    ]
  })
}

test "weekly hours keep their time on the office's clock when daylight saving begins" {
  play(() => {
    algebra = Classroom(zone: "America/New_York")
    expect algebra.post(Hours { ..afternoon(), weeks: 3 }) == 12
    expect algebra.lines(march(8))[0].slot.span.starts == march(8).at(at("19:00"))
    expect algebra.lines(march(15))[0].slot.span.starts == march(15).at(at("18:00"))

    last = algebra.professor.send(Server.sheet.for_day(algebra.id, march(15)))
    expect last.days == [march(1), march(8), march(15)] and last.earlier == march(8)

    skipped = Hours { ..afternoon(), day: march(14), from: at("01:30"), until: at("03:30") }
    expect algebra.post(skipped) fails e and e.message.contains("The clocks change")
  })
}

test "hours that are past, backward, far off or too many are refused" {
  play(() => {
    algebra = Classroom()
    mistakes = [
      (Hours { ..afternoon(), from: at("08:00") }, "already passed"),
      (Hours { ..afternoon(), until: at("13:00") }, "doesn't leave time"),
      (Hours { ..afternoon(), until: at("14:14") }, "doesn't leave time"),
      (Hours { ..afternoon(), day: Date { year: 2028, month: 3, day: 2 } }, "within the next year"),
      (
        Hours { ..afternoon(), day: Date { year: 9999, month: 12, day: 31 }, weeks: 2 },
        "within the next year",
      ),
      (Hours { ..afternoon(), until: at("18:00"), minutes: 5, weeks: 16 }, "600 upcoming slots"),
    ]

    for (hours, reason) in mistakes {
      expect algebra.post(hours) fails e and e.message.contains(reason)
    }

    expect algebra.lines().is_empty()
  })
}

test "hours can't end at midnight, but can a minute before" {
  play(() => {
    (algebra, late) = (Classroom(), Hours { ..afternoon(), from: at("23:00") })
    expect algebra.post(Hours { ..late, until: at("00:00") }) fails e
      and e.message == "That doesn't leave time for a slot."
    expect algebra.post(Hours { ..late, until: at("23:59") }) == 3
  })
}

test "a professor's slots can touch but not overlap, even in different courses" {
  play(() => {
    algebra = Classroom()
    logic = Classroom {
      ..algebra,
      id: algebra.professor.send(Server.courses.create("Logic", "UTC")),
    }

    _ = algebra.post(Hours { ..afternoon(), day: march(8), minutes: 60 })

    later = Hours { ..afternoon(), from: at("14:55"), until: at("16:00"), weeks: 2 }
    expect logic.post(later) fails e
      and e.message == "That overlaps your slot on Monday, March 8 at 2:00 PM."
    expect logic.lines().is_empty()
    expect logic.post(Hours { ..later, from: at("15:00") }) == 8
    expect logic.post(Hours { ..later, from: at("13:00"), until: at("14:00") }) == 8
    expect Classroom("Hilbert").post(later) == 8
  })
}

test "only its professor posts a course's hours or sees its sheet" {
  play(() => {
    algebra = Classroom()
    for other in [algebra.student("Ann"), Classroom("Hilbert").professor, signed_in("admin")] {
      impostor = Classroom { ..algebra, professor: other }
      expect impostor.post(afternoon()) fails e and e.kind is :forbidden | :not_found
      expect impostor.lines() fails e and e.kind is :forbidden | :not_found
    }
  })
}

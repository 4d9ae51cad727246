// Whole days of every kind of line, which the model in production.tests judges.
import server/scenarios
import ../main { command, on_set, use_failing_formatter }
import ../production { Production, Step, Version }

with scenarios

fn play_day(steps: [Step]) {
  on_set(() => {
    use_failing_formatter(takes: 20s)
    var day = Production.start(command)
    for step in steps { day.take_step(step) }
    day.wrap()
  })
}

type Steps = List<Step> where it.size <= 30

test "on generated days, every file and the list are right, and nothing is late" (steps: Steps) {
  set_time_limit(120s)
  play_day(steps)
}

// Generated days seldom take one scene through all of this.
test "a scene is shot, recast, rewritten, reopened and put off, with a restart at any point" {
  both = Version { has_defne: true, has_omer: true, is_angry: false, has_gun: false }
  var steps: List<Step> = [
    :write(:yali, both),
    :schedule(:yali, 1),
    :pass_minutes(40),
    :confirm(0),
    :shoot(:yali, is_latest: true),
    :undo_shot(:yali),
    :schedule(:yali, 4),
    :shoot(:yali, is_latest: true),
    :swap_roles,
    :pass_minutes(160),
    :write(:yali, Version { ..both, has_omer: false, has_gun: true }),
    :pass_minutes(40),
    :confirm(1),
    :reshoot(:yali, 5),
    :pass_minutes(40),
    :schedule(:yali, 8),
    :pass_minutes(120),
  ]

  steps.insert(each(0..=steps.size), :restart(is_killed: true))
  play_day(steps)
}

test "pages are lost at any point as a scene is put off, recast, shot and reopened" {
  both = Version { has_defne: true, has_omer: true, is_angry: false, has_gun: false }
  var steps: List<Step> = [
    :write(:yali, both),
    :schedule(:yali, 1),
    :pass_minutes(40),
    :confirm(0),
    :schedule(:yali, 8),
    :write(:pier, none),
    :pass_minutes(40),
    :shoot(:yali, is_latest: true),
    :swap_roles,
    :pass_minutes(160),
    :lose(:elif),
    :confirm(3),
    :restart(is_killed: true),
    :reshoot(:yali, 2),
    :pass_minutes(40),
  ]

  steps.insert(each(0..=steps.size), :lose(each(:elif, :can)))
  play_day(steps)
}

import ./limits { Limits }
import ./samples { crowded, crowded_unruly_or_astray, scene }

fn cut(at: Int, characters: Int) -> Remedy { :shorten([Trim { at, characters }]) }

test "a rushed caption loses only what the most time it can get won't hold" {
  (characters, remedy) = each((40, Remedy.retime), (41, cut(0, 1)), (52, cut(0, 12)))
  episode = scene([(100, 150, characters)], [(100, 150)])
  expect Plan(episode).remedy(:rushed, 0) == remedy
}

test "an early caption that needs all its time needs fewer words" {
  episode = scene([(80, 175, 47)], [(100, 150)])
  expect Plan(episode).remedy(:early, 0) == cut(0, 7)
}

test "the words may have to go from a neighbor" {
  episode = scene([(0, 70, 35), (72, 120, 9), (300, 450, 75)], [(0, 48), (50, 120), (330, 450)])
  plan = Plan(episode)
  expect plan.remedy(:late, 1) == cut(0, 6)
  expect plan.remedy(:early, 2) == :retime
}

test "speech that outlasts the longest caption needs an editor" {
  episode = scene([(0, 200, 9)], [(0, 200)])
  expect Plan(episode).remedy(:too_long, 0) == :edit_by_hand
}

test "cutting what's asked is enough, and a character less is not" {
  episode = crowded(each(0..1500), 5)
  plan = Plan(episode)
  var shortened = copy episode, trims = List<Trim>(), needs_editor = false
  for slot in plan.present {
    for fault in Fault.all.filter(fault => excess(episode, fault, slot) > 0) {
      match plan.remedy(fault, slot.at) {
        :retime => expect excess(episode, fault, plan.suggested[slot.at]) == 0
        :edit_by_hand | :free_it_first => needs_editor = true
        :shorten(asked) => {
          expect not asked.is_empty() and asked.all(trim => trim.characters > 0)
          for trim in asked { trims.push_unique(trim) }
        }
      }
    }
  }

  if needs_editor { return }
  for trim in trims { shortened.cues[trim.at].characters -= trim.characters }
  expect can_be_mended_by_retiming(shortened)

  // With several trims, one may also do part of another's work.
  if trims is [only] {
    shortened.cues[only.at].characters += 1
    expect not can_be_mended_by_retiming(shortened)
  }
}

fn can_be_mended_by_retiming(episode: Episode) -> Bool {
  Plan(episode).suggested.all(slot => Fault.all.all(fault => excess(episode, fault, slot) == 0))
}

test "a caption that has no time for even one character needs an editor" {
  episode = scene([(100, 101, 3), (103, 153, 25)], [(100, 101), (103, 128)], [100])
  pinned = Episode { ..episode, limits: Limits { ..episode.limits, speed: 0.5 } }
  expect Plan(pinned).remedy(:rushed, 0) == :edit_by_hand
}

// Counts the overlaps and early starts, and then the other faults, apart from rushed captions.
fn timing_faults(episode: Episode) -> (Int, Int) {
  left = Plan(episode).suggested.flat_map(slot => {
    Fault.all.filter(fault => fault != :rushed and excess(episode, fault, slot) > 0)
  })

  (left.count(fault => fault.is_forbidden), left.size)
}

test "the cuts that one finding asks for let retiming do more, without any other finding's" {
  episode = crowded_unruly_or_astray(each(0..2000), 5).episode()
  plan = Plan(episode)
  for slot in plan.present {
    for fault in Fault.all.filter(fault => fault != :rushed and excess(episode, fault, slot) > 0) {
      :shorten(trims) = plan.remedy(fault, slot.at) else continue
      var shortened = copy episode
      for trim in trims { shortened.cues[trim.at].characters -= trim.characters }
      expect timing_faults(shortened) < timing_faults(episode)
    }
  }
}

test "a caption that the suggested timings move onto its speech needn't stay there to save words" {
  episode = scene([(70, 125, 27), (145, 150, 10)], [(100, 130), (130, 136)])
  plan = Plan(episode)
  expect plan.suggested[1].span.start == 131
  expect plan.remedy(:early, 0) == cut(0, 8)
}

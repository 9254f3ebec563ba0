// Each digest is a snapshot of this library's own answers, taken when a rule last changed them. It
// shows that no bit of them has changed since, and not that they're right.
//
// If you mean to change some answers, compare the old and the new build to see that only those
// differ, and then pin the new numbers. If you change how the scenes are drawn, pin them before you
// touch the code.

import ./scenes { Scene, bits_of, scenes_with_trust, words_of }

test "the answers on scenes with no flags and no limits match their pinned digest" {
  var digest = u64(0)
  for seed in 0..u32(60) {
    for scene in [Scene.random(seed), Scene.town_with_hollows(seed).with_copies(seed)] {
      add_answers(scene, edit digest)
    }
  }

  expect digest == 2644319933466552322
}

test "the answers on scenes with trusted stations and limits match their pinned digest" {
  var digest = u64(0)
  for seed in 0..u32(30) {
    for scene in scenes_with_trust(seed) { add_answers(scene, edit digest) }
  }

  expect digest == 3565458161346871192
}

fn add_answers(scene: Scene, edit digest: u64) {
  blended = scene.blend()
  var words = (blended.temperatures + blended.uncertainties).map(x => bits_of(F64(x)))
  for report in blended.reports { words.extend(words_of(report)) }
  for word in words { digest = (digest ^ word ^ (digest >> 32)) *% 0x100_0000_01b3 }
}

import ./samples { rig }

// Saved approvals hold fingerprints, so if this fails, the next release would end them all. It's
// the SHA-256 of this text, on one line, as another program worked it out:
//   [[{"id":0,"kind":"microphone","is_private":false,"picture_delay_ms":40},
//   {"id":1,"kind":"playback","is_private":true},{"id":2,"kind":"guest","is_private":false},
//   {"id":3,"kind":"mixer","is_private":false},{"id":4,"kind":"headphones","is_private":false},
//   {"id":5,"kind":"broadcast","is_private":false}],
//   [{"id":0,"from":0,"to":3,"delay_ms":5},{"id":2,"from":3,"to":5,"delay_ms":30}],120]
test "a routing's fingerprint is the same in every release" {
  var scene = rig(
    [:microphone, :playback, :guest, :mixer, :headphones, :broadcast],
    [(0, 3, 5), (1, 3, 2), (3, 5, 30)],
    private: [1],
  )
  scene.points[0].picture_delay_ms = 40
  scene.muted.add(1)
  scene.picture_delay_ms = 120
  expect fingerprint_of(scene) == "01035f15a4ffdbc70e14c0fe5936b6af879eab5c25e873bd3ac831f8ddf62320"
}

// This is the SHA-256 of:
//   [[[{"id":0,"kind":"microphone","is_private":false},
//   {"id":1,"kind":"broadcast","is_private":false}],[],0],[{"from":0,"to":1,"heard":false}]]
test "the fingerprint of a routing with needs is the same in every release" {
  var scene = rig([:microphone, :broadcast], [])
  scene.needs = [Need { from: 0, to: 1, heard: false }]
  expect fingerprint_of(scene) == "ccd74a2e996b8462fe1fb53c8fef3c9ae73bf37b2d5bee9c8d96e242e615e2c2"
}

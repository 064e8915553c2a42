// Melodies to start from.
import ./rules/notes { Melody }

pub data Song { title: Text, melody: Melody }

pub const songs = [
  Song { title: "Two climbs", melody: [:c, :d, :e, :g, :a, :g, :a, :high_c, :high_d, :high_e] },
  Song { title: "The scale", melody: [:c, :d, :e, :f, :g, :a, :b, :high_c] },
  Song { title: "Bugle call", melody: [:c, :e, :g, :high_c, :high_e, :g] },
  Song { title: "Ode to Joy", melody: [:e, :e, :f, :g, :g, :f, :e, :d, :c, :c] },
  Song { title: "Twinkle, Twinkle", melody: [:c, :c, :g, :g, :a, :a, :g] },
  Song { title: "Westminster chimes", melody: [:a, :f, :g, :c, :c, :g, :a, :f] },
  Song { title: "Amazing Grace", melody: [:d, :g, :b, :g, :b, :a, :g, :e, :d] },
]

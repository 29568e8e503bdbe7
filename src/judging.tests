import ./grid { Square }

test "a poor safe night beats a long one that ends in an emergency" {
  site = Camp { tent: Square { x: 0, y: 0 }, fire: none }
  late = Danger { hazard: :limb, at: site.tent, quarter: 39 }
  struck = Spot {
    site,
    slept: Sleep {
      losses: [sleep.Loss { quarter: 39, trouble: :emergency, minutes: 15 }],
      strike: late,
    },
  }

  poor = Spot {
    site,
    slept: Sleep {
      losses: [8, 9, 10].map(quarter => sleep.Loss { quarter, trouble: :cold, minutes: 15 }),
      strike: none,
    },
  }

  expect poor.beats(struck) and not struck.beats(poor) and not poor.beats(poor)
}

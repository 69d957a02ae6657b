package idle

import (
	"errors"
	"math"
	"strings"
	"testing"
)

func mine(speed Speed) World {
	return World{
		Stores:    map[string]Store{"gems": {Limit: MaxItems}},
		Workshops: []Workshop{{Name: "mine", Outputs: Goods{"gems": 1}, Speed: speed}},
	}
}

func TestASpeedThatIsTooSlowIsRefusedAndNamed(t *testing.T) {
	for speed, isAccepted := range map[Speed]bool{
		{1, 10_000_000_000}:          true,
		{2, 20_000_000_000}:          true,
		{0, 1e18}:                    true,
		{922_337_204, math.MaxInt64}: true,
		{MaxItems, math.MaxInt64}:    true,
		{1, 10_000_000_001}:          false,
		{2, 20_000_000_001}:          false,
		{1, 86_400_000_000_000}:      false, // A gem a day, if a tick is a nanosecond.
		{922_337_203, math.MaxInt64}: false,
	} {
		boosted := mine(speed)
		boosted.Boosts = []Boost{{Workshop: "mine", ExtraPercent: 1e9, Until: math.MaxInt64}}

		// The drill is last, behind an upgrade that never starts.
		queued := mine(Speed{0, 1})
		queued.Queue = []Upgrade{
			{Name: "safe", Cost: Goods{"gems": 1}, Ticks: 60, Store: "gems", Limit: 5},
			{Name: "drill", Ticks: 60, Workshop: "mine", Speed: speed},
		}

		for _, test := range []struct {
			world World
			owner string
		}{{mine(speed), "workshop mine"}, {boosted, "workshop mine"}, {queued, "upgrade drill"}} {
			for _, until := range []int64{0, threeWeeks} {
				_, _, err := Advance(test.world, until)
				isNamed := errors.Is(err, ErrInvalid) && strings.Contains(err.Error(), test.owner)
				if isAccepted && err != nil || !isAccepted && !isNamed {
					t.Errorf("%s at %v, until %d: got %v", test.owner, speed, until, err)
				}
			}
		}
	}
}

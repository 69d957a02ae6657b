package idle

import (
	"fmt"
	"math/rand"
	"reflect"
	"sync"
	"testing"
	"time"
)

// estate returns a world with about this many goods, workshops, boosts and upgrades, in long tangled
// chains whose speeds and recipes don't divide each other.
func estate(size int) World {
	random := rand.New(rand.NewSource(int64(size)))
	upTo := func(n int64) int64 { return 1 + random.Int63n(n) }
	name := func(at int) string { return fmt.Sprint("no. ", at) }
	world := World{
		Stores:    map[string]Store{"coins": {Limit: 1_000_000}},
		Workshops: []Workshop{{Name: "mint", Outputs: Goods{"coins": int64(size)}, Speed: Speed{1, 7}}},
	}
	for at := range size {
		world.Stores[name(at)] = Store{Limit: 100 + upTo(50_000)}
		inputs := Goods{}
		for range min(at%5, 2) {
			inputs[name(at-1-random.Intn(min(at, 8)))] = upTo(7)
		}
		world.Workshops = append(world.Workshops, Workshop{name(at), inputs, Goods{name(at): upTo(19)}, Speed{upTo(3), upTo(120)}})

		from := upTo(threeWeeks)
		boost := Boost{Workshop: name(random.Intn(size)), ExtraPercent: upTo(200), From: from, Until: from + upTo(86_400)}
		world.Boosts = append(world.Boosts, boost)

		upgrade := Upgrade{Cost: Goods{"coins": upTo(300_000)}, Ticks: upTo(threeWeeks / int64(size))}
		if at%2 == 0 {
			upgrade.Workshop, upgrade.Speed = name(at), Speed{upTo(9), upTo(120)}
		} else {
			upgrade.Store, upgrade.Limit = name(at), 100_000
		}
		world.Queue = append(world.Queue, upgrade)
	}
	return world
}

func TestOneTickAtATime(t *testing.T) {
	const until = 5000
	start := estate(10)
	for at := range start.Queue {
		start.Queue[at].Ticks, start.Queue[at].Cost["coins"] = 300, 777
	}
	want, account := advance(t, start, until)
	world, started := start, []Start(nil)
	for world.Tick < until {
		var tick Account
		world, tick = advance(t, world, world.Tick+1)
		started = append(started, tick.Started...)
	}
	expectEqual(t, world, want)
	expectEqual(t, started, account.Started)
	expectEqual(t, len(started) > 1, true)
}

func TestThreeWeeksOfALargeWorld(t *testing.T) {
	const size = 1000
	want, account := advance(t, estate(size), threeWeeks)
	t.Logf("%d jumps, and %d upgrades finished", account.Jumps, len(account.Finished))
	if account.Jumps > 20*size {
		t.Errorf("it took %d jumps", account.Jumps)
	}
	world := estate(size)
	for world.Tick < threeWeeks {
		world, _ = advance(t, world, min(world.Tick+100_003, threeWeeks))
	}
	expectEqual(t, world, want)
}

// This goes by the clock, and not by the library's own count. It takes some milliseconds, and doing
// anything at all for each store in each tick would take minutes.
func TestACenturyIsQuick(t *testing.T) {
	began := time.Now()
	advance(t, estate(100), 36_525*86_400)
	if took := time.Since(began); took > 2*time.Second {
		t.Errorf("it took %v", took)
	}
}

func TestManyGoroutinesAtOnce(t *testing.T) {
	world := estate(30)
	want, _ := advance(t, world, threeWeeks)
	var group sync.WaitGroup
	for range 16 {
		group.Add(1)
		go func() {
			defer group.Done()
			for range 20 {
				if got, _, err := Advance(world, threeWeeks); err != nil || !reflect.DeepEqual(got, want) {
					t.Errorf("got a different world, or %v", err)
				}
			}
		}()
	}
	group.Wait()
}

func BenchmarkThreeWeeks(b *testing.B) {
	for _, size := range []int{10, 100, 1000} {
		b.Run(fmt.Sprint(size), func(b *testing.B) {
			world := estate(size)
			for range b.N {
				_, account := advance(b, world, threeWeeks)
				b.ReportMetric(float64(account.Jumps), "jumps")
			}
		})
	}
}

package idle

// A plain model of Advance, written from README.md and idle.go. It plays every tick, knows things
// only by their names, and uses nothing from bridge.go or the library.

import (
	"math/big"
	"slices"
)

var item = big.NewInt(6_227_020_800_000)

func product(a *big.Int, b int64) *big.Int { return new(big.Int).Mul(a, big.NewInt(b)) }

func inParts(amount Amount) *big.Int {
	parts := product(item, amount.Items)
	return parts.Add(parts, big.NewInt(amount.Parts))
}

// shown returns the items that an amount counts as.
func shown(amount Amount) int64 {
	if short := item.Int64() - amount.Parts; short*100_000 < item.Int64() {
		return amount.Items + 1
	}
	return amount.Items
}

// A model is a game that's being played, and the account of it so far.
type model struct {
	world    World
	account  Account
	tooLarge bool
}

// play returns what Advance should, apart from Account.Jumps. The world's names have to be right.
func play(world World, until int64) (World, Account, error) {
	m := model{world: reloaded(world), account: Account{Goods: map[string]Totals{}}}
	for good := range world.Stores {
		m.account.Goods[good] = Totals{}
	}
	if hasTooSlowASpeed(world) {
		return World{}, Account{}, ErrInvalid
	}
	var turns []int
	for at := range world.Workshops {
		if !addTurn(world.Workshops, at, nil, &turns) {
			return World{}, Account{}, ErrInvalid
		}
	}
	for m.world.Tick < until {
		if m.tick(turns); m.tooLarge {
			return World{}, Account{}, ErrTooLarge
		}
	}
	m.world.Boosts = slices.DeleteFunc(m.world.Boosts, func(boost Boost) bool { return boost.Until <= until })
	if len(m.world.Boosts) == 0 {
		m.world.Boosts = nil
	}
	if len(m.world.Queue) == 0 {
		m.world.Queue = nil
	}
	return m.world, m.account, nil
}

func isTooSlow(speed Speed) bool {
	return speed.Batches > 0 && big.NewRat(speed.Ticks, speed.Batches).Cmp(big.NewRat(1e10, 1)) > 0
}

func hasTooSlowASpeed(world World) bool {
	return slices.ContainsFunc(world.Workshops, func(w Workshop) bool { return isTooSlow(w.Speed) }) ||
		slices.ContainsFunc(world.Queue, func(u Upgrade) bool { return isTooSlow(u.Speed) })
}

// addTurn gives a workshop its turn, after its suppliers. It returns false if it finds a loop.
func addTurn(workshops []Workshop, user int, waiting []int, turns *[]int) bool {
	if slices.Contains(waiting, user) {
		return false
	}
	if slices.Contains(*turns, user) {
		return true
	}
	for at, maker := range workshops {
		for good := range maker.Outputs {
			if workshops[user].Inputs[good] > 0 && !addTurn(workshops, at, append(waiting, user), turns) {
				return false
			}
		}
	}
	*turns = append(*turns, user)
	return true
}

// amount splits parts into items and the rest, and notes if there are too many.
func (m *model) amount(parts *big.Int) Amount {
	items, rest := new(big.Int).QuoRem(parts, item, new(big.Int))
	if items.Cmp(big.NewInt(1e18)) > 0 {
		m.tooLarge = true
		return Amount{}
	}
	return Amount{items.Int64(), rest.Int64()}
}

func (m *model) add(total *Amount, parts *big.Int) {
	*total = m.amount(new(big.Int).Add(inParts(*total), parts))
}

func (m *model) tick(turns []int) {
	building := m.start()
	floors := m.floors(building)
	onHand, supplied := map[string]*big.Int{}, map[string]bool{}
	for good, store := range m.world.Stores {
		onHand[good] = inParts(store.Stock)
	}
	for _, at := range turns {
		m.work(m.world.Workshops[at], onHand, floors, supplied)
	}
	for good, left := range onHand {
		m.tidy(good, left, floors[good], supplied[good])
	}
	if building {
		m.build()
	}
	m.world.Tick++
	for good := range m.world.Stores {
		m.trim(good)
	}
}

// limit returns the parts that a store can hold in this tick.
func (m *model) limit(good string) *big.Int {
	items := big.NewInt(m.world.Stores[good].Limit)
	for _, boost := range m.world.Boosts {
		if boost.Store == good && boost.From <= m.world.Tick && m.world.Tick < boost.Until {
			items.Add(items, big.NewInt(boost.ExtraRoom))
		}
	}
	if items.Cmp(big.NewInt(1e18)) > 0 {
		return product(item, 1e18)
	}
	return items.Mul(items, item)
}

// trim wastes what was in rented room that's gone.
func (m *model) trim(good string) {
	store, totals := m.world.Stores[good], m.account.Goods[good]
	held, limit := new(big.Int).Add(inParts(store.Stock), big.NewInt(store.Crumbs)), m.limit(good)
	if held.Cmp(limit) > 0 {
		m.add(&totals.Wasted, held.Sub(held, limit))
		store.Stock, store.Crumbs = m.amount(limit), 0
	}
	m.world.Stores[good], m.account.Goods[good] = store, totals
}

// start pays for the first upgrade if that's due, and says whether it's being built.
func (m *model) start() bool {
	if len(m.world.Queue) == 0 {
		return false
	}
	next := m.world.Queue[0]
	if next.Progress > 0 {
		return true
	}
	for good, cost := range next.Cost {
		if shown(m.world.Stores[good].Stock) < cost {
			return false
		}
	}
	for good, cost := range next.Cost {
		store, totals := m.world.Stores[good], m.account.Goods[good]
		paid := Amount{Items: cost}
		if store.Stock.Items < cost {
			paid, store.Stock = store.Stock, Amount{}
		} else {
			store.Stock.Items -= cost
		}
		m.add(&totals.Spent, inParts(paid))
		m.world.Stores[good], m.account.Goods[good] = store, totals
	}
	m.account.Started = append(m.account.Started, Start{next.Name, m.world.Tick})
	return true
}

// floors returns the parts that each store holds back in this tick.
func (m *model) floors(building bool) map[string]*big.Int {
	var saving Goods
	for at, upgrade := range m.world.Queue {
		if upgrade.Progress > 0 || at == 0 && building {
			continue
		}
		if upgrade.SaveUp {
			saving = upgrade.Cost
		}
		break
	}
	floors := map[string]*big.Int{}
	for good, store := range m.world.Stores {
		floors[good] = product(item, min(max(store.Reserve, saving[good]), m.amount(m.limit(good)).Items))
	}
	return floors
}

func (m *model) work(workshop Workshop, onHand, floors map[string]*big.Int, supplied map[string]bool) {
	percent := big.NewInt(100)
	for _, boost := range m.world.Boosts {
		if boost.Workshop == workshop.Name && boost.From <= m.world.Tick && m.world.Tick < boost.Until {
			percent.Add(percent, big.NewInt(boost.ExtraPercent))
		}
	}
	done := percent.Mul(percent, product(item, workshop.Speed.Batches))
	if _, rest := done.QuoRem(done, product(big.NewInt(100), workshop.Speed.Ticks), new(big.Int)); rest.Sign() > 0 {
		done.Add(done, big.NewInt(1))
	}
	m.amount(done) // The speed itself mustn't be too large.

	for good, count := range workshop.Inputs {
		above := new(big.Int).Sub(onHand[good], floors[good])
		if above.Sign() < 0 {
			return
		}
		if allowed := above.Quo(above, big.NewInt(count)); allowed.Cmp(done) < 0 {
			done = allowed
		}
	}
	for good, count := range workshop.Inputs {
		totals := m.account.Goods[good]
		onHand[good].Sub(onHand[good], product(done, count))
		m.add(&totals.Used, product(done, count))
		m.account.Goods[good] = totals
	}
	for good, count := range workshop.Outputs {
		totals := m.account.Goods[good]
		onHand[good].Add(onHand[good], product(done, count))
		m.add(&totals.Made, product(done, count))
		m.account.Goods[good] = totals
		supplied[good] = supplied[good] || done.Sign() > 0
	}
}

func (m *model) tidy(good string, left, floor *big.Int, supplied bool) {
	store, totals := m.world.Stores[good], m.account.Goods[good]
	held, limit := new(big.Int).Add(left, big.NewInt(store.Crumbs)), m.limit(good)
	if held.Cmp(limit) > 0 {
		m.add(&totals.Wasted, new(big.Int).Sub(held, limit))
		held = limit
	}
	above, crumbs := new(big.Int).Sub(left, floor), new(big.Int).Sub(held, floor)
	if supplied && above.Sign() >= 0 && above.Cmp(big.NewInt(1_000_000)) < 0 && crumbs.Cmp(item) < 0 {
		store.Stock, store.Crumbs = m.amount(floor), crumbs.Int64()
	} else {
		store.Stock, store.Crumbs = m.amount(held), 0
	}
	if inParts(store.Stock).Cmp(floor) < 0 {
		totals.TicksBelowFloor++
	}
	m.world.Stores[good], m.account.Goods[good] = store, totals
}

func (m *model) build() {
	next := &m.world.Queue[0]
	if next.Progress++; next.Progress < next.Ticks {
		return
	}
	for at, workshop := range m.world.Workshops {
		if workshop.Name == next.Workshop {
			m.world.Workshops[at].Speed = next.Speed
		}
	}
	if store, found := m.world.Stores[next.Store]; found {
		store.Limit = max(store.Limit, next.Limit)
		m.world.Stores[next.Store] = store
	}
	m.account.Finished = append(m.account.Finished, next.Name)
	m.world.Queue = m.world.Queue[1:]
}

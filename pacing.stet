// Decides how much work an update spends on the layout. Nothing here changes an answer.
//
// There are three ways to change the layout, from the cheapest to the dearest:
// - *Mending* it moves a few branches to the end, and leaves holes and grafts. That's done for
//   objects that are new or reattached, and for props that have strayed from their neighbors.
// - *Laying out again* closes the holes and drops the grafts, and keeps siblings in the order that
//   they had. It's done when the parents have changed, and mending would go past `most_to_move`,
//   `most_to_add_or_drop` or `most_detours`.
// - *Tidying* does that too, but orders siblings by where they are in the world. It's done when
//   `is_new_level` or `is_worn_out` says so.
//
// A `count` here is a number of objects.

must not panic

// Past this many objects, it's quicker to lay everything out again than to move them.
pub inline fn most_to_move(count: Size) -> Size { count / 16 + 16 }

// Adding or dropping an object costs much less than moving one, so this many may come or go at
// once. It's also how many holes there may be.
pub inline fn most_to_add_or_drop(count: Size) -> Size { 4 * most_to_move(count) }

// A graft is a *detour* for each branch that it's in. With no more than this many, all the branch
// boxes together cost a few times what they do with no grafts.
pub inline fn most_detours(count: Size) -> Size { count / 2 }

// Most of the objects are new, so the order that the others had is worth little.
pub inline fn is_new_level(old_count: Size, count: Size) -> Bool { count > 2 * old_count }

// Putting off a tidying has cost about as much as doing it after this many updates with every slot
// out of place.
pub const patience = 16

// Each update adds the number of slots that are out of place to the *wear*.
pub inline fn is_worn_out(wear: Int, count: Size) -> Bool { wear > patience * count }

// How many slots are taken to be out of place when the whole order is only roughly right. A tidying
// is then due within about 64 updates.
pub inline fn misplaced_in_a_rough_order(count: Size) -> Size { count / 4 }

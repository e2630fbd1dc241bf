// Settles the units whose blend the editor applies. Each has to stand apart, or else be anchored:
// fused with all of its backdrop. One that's fused without all of it is stranded.
part of packing

// Returns none only if there's no way to settle them within the limit. Trying both ways for each
// blend would take exponential time, so that's the last resort, and only it can fail with GaveUp.
fn Packer.settle_blends(edit self, take given: List<Role>, edit budget: Budget) -> Packing? {
  roles = try follow_backdrops_apart(@units, given)
  loose = try @arrange(roles)
  stranded = find_stranded(@units, loose.slots)
  if stranded.is_empty() { return loose }

  if @anchor_all(loose, roles, stranded) is some(packing) { return packing }

  unanchorable = @find_unanchorable(loose, roles, stranded)
  if not unanchorable.is_empty() {
    return @settle_blends(with_role(roles, unanchorable, :apart), edit budget)
  }

  @try_both_ways(roles, @first_at_odds(loose, roles, stranded), edit budget)
}

// A blend over a unit that's apart has to be apart too. Returns none if it's already anchored.
fn follow_backdrops_apart(units: [Unit], take roles: List<Role>) -> List<Role>? {
  for at, unit in units {
    if unit.backdrop.any(lower => roles[lower] is :apart) {
      if roles[at] is :anchored { return none }
      roles[at] = :apart
    }
  }

  roles
}

fn find_stranded(units: [Unit], slots: [Int]) -> List<Int> {
  units_where(units.size, at => {
    is_shared(slots[at]) and units[at].backdrop.any(lower => slots[lower] != slots[at])
  })
}

// This is a quick `arrange`, for roles that only anchor more blends than `loose` did.
fn Packer.rearrange(edit self, loose: Packing, roles: [Role], stranded: [Int]) -> Packing? {
  @visits += @units.size
  @raise(loose, roles, stranded)
}

fn Packer.anchor_all(edit self, loose: Packing, roles: [Role], stranded: [Int]) -> Packing? {
  @rearrange(loose, anchored_up_to(roles, roles.size - 1), stranded)
}

// Returns the stranded blends that can't be anchored even if no more are.
fn Packer.find_unanchorable(
  edit self,
  loose: Packing,
  roles: [Role],
  stranded: [Int],
) -> List<Int> {
  stranded.filter(
    blend => @rearrange(loose, with_role(copy roles, [blend], :anchored), [blend]) is none
  )
}

// Returns the first blend that can't be anchored if all those before it are. There has to be one.
// Guessing at a harmless blend would double the work and settle nothing.
fn Packer.first_at_odds(edit self, loose: Packing, roles: [Role], stranded: [Int]) -> Int {
  List
    .filled_by(roles.size, unit => unit)
    .partition_point(last => @rearrange(loose, anchored_up_to(roles, last), stranded) is not none)
}

// Guesses that the blend is anchored, and if that fails, that it's apart.
fn Packer.try_both_ways(edit self, roles: [Role], blend: Int, edit budget: Budget) -> Packing? {
  before = @visits
  if @settle_blends(with_role(roles, [blend], :anchored), edit budget) is some(packing) {
    return packing
  }

  budget.give_up_if_spent(@visits)

  // This only skips a try that would fail, so the packing that's found is the same.
  second_guess = with_role(roles, [blend], :apart)
  if @is_hopeless(second_guess, edit budget, wasted: @visits - before) { return none }

  @settle_blends(second_guess, edit budget)
}

fn anchored_up_to(roles: [Role], last: Int) -> List<Role> {
  List.filled_by(roles.size, unit => {
    if unit <= last and roles[unit] is :fused { Role.anchored } else { roles[unit] }
  })
}

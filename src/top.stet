// Chooses the programs and the branches that `top` lists.
import ./lineage { Branch, Lineage, Program }

const max_listed = 5

// Takes how many processes are running each program. Ties go in order of definition.
pub fn commonest_programs(running: [Int]) -> List<(Program, Int)> {
  var programs = List<(Program, Int)>()
  for program, count in running {
    if count > 0 { programs.push((u32(program), count)) }
  }

  programs.sort_by(((_, count)) => -count)
  programs.truncate(max_listed)
  programs
}

// Ties go to the lower pid.
pub fn largest_branches(tree: Lineage) -> List<Branch> {
  var largest = List<Branch>()
  rank_branches_in(tree, lineage.kernel, edit largest)
  largest
}

fn rank_branches_in(tree: Lineage, parent: Branch, edit largest: List<Branch>) {
  var next = tree.at(parent).first_child
  while next is some(branch) {
    next = tree.at(branch).next_sibling
    if tree.at(branch).live <= 1 { continue }
    if not is_mostly_one_branch(tree, branch) {
      largest.push(branch)
      largest.sort_by(listed => (-Int(tree.at(listed).live), tree.at(listed).founder.pid))
      largest.truncate(max_listed)
    }

    rank_branches_in(tree, branch, edit largest)
  }
}

// Whether three quarters of its processes are in a single branch inside it.
fn is_mostly_one_branch(tree: Lineage, branch: Branch) -> Bool {
  var most = 0
  tree.each_child(branch, child => most = max(most, Int(child.live)))
  most * 4 >= Int(tree.at(branch).live) * 3
}

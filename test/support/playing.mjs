// Steps that the scripts share.

// Takes a shot, and waits for the pucks to stop.
export async function shoot(tab, degrees, power) {
  await tab.type("Direction", degrees)
  await tab.type("Power", power)
  await tab.click("Shoot")
  await tab.untilShown("[aria-label=Replay]:enabled")
}

// 0° at 30% wins this.
export const theLine = {
  places: { Ada: [0, 100], Ben: [0, -100], Cleo: [150, 0] },
  order: ["Ada", "Ben"],
  spared: ["Cleo"],
}

// Builds a puzzle in the workshop that's open.
export async function build(tab, { title = "", story = "", places, order, spared = [] }) {
  for (const [name, [across, down]] of Object.entries(places)) {
    await tab.click(`${name}at home`)
    await tab.untilShown(`[aria-label="Add ${name}"]`)
    await tab.type("Across", across)
    await tab.type("Down", down)
    await tab.click(`Add ${name}`)
  }

  for (const name of order) await tab.click(`Add ${name} to the order`)
  for (const name of spared) await tab.click(`Spare ${name}`)
  await tab.type("Title", title)
  await tab.type("Story", story)
}

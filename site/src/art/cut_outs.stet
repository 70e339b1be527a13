// Pieces of paper that stand up from the page, and those that make up the cathedral's setting.
import ../rules/cathedral { Cathedral }
import ../rules/designs { Site }
import ../rules/spreads { Spread }
import ./people
import ./perspective { project }
import ./scenery
import ./shapes { plot }

// A piece of paper whose bottom edge is glued at (x, depth). Its drawing's origin is there too.
pub view CutOut(x: F64, depth: F64, width: F64, height: F64, children: view(), ...div) {
  foot = project(x, depth)

  <div
    class="cut-out"
    style.--x={foot.x}
    style.--y={foot.y}
    style.--depth={depth}
    style.--width={width * foot.scale}
    style.--height={height * foot.scale}
    ...
  >
    <svg class="drawing" viewBox="{-width / 2.0} {-height} {width} {height}">children()</svg>
  </div>
}

pub view Surroundings(spread: Spread) {
  <CutOut x={500.0} depth={10.0} width={1000.0} height={470.0}>
    <scenery.Sky spread_number={spread.number()}/>
  </CutOut>
  <CutOut x={500.0} depth={64.0} width={1000.0} height={140.0}>
    <scenery.Town spread_number={spread.number()}/>
  </CutOut>
  <CutOut x={52.0} depth={300.0} width={100.0} height={90.0}><scenery.Grove/></CutOut>
  <CutOut x={944.0} depth={400.0} width={100.0} height={90.0}><scenery.Grove/></CutOut>
  if spread is :life(builder) {
    <CutOut x={128.0} depth={396.0} width={110.0} height={60.0}><scenery.Lodge/></CutOut>
    <CutOut x={212.0} depth={420.0} width={64.0} height={78.0}>
      <people.MasterBuilder builder={builder}/>
    </CutOut>
  }
}

// The present day, most of which stands on the last spread's flap. At a site, the guide stands
// clear of its buttresses.
pub view Sightseers(close_up: Site?, cathedral: Cathedral) {
  (x, depth) = if close_up is some(site) {
    clearance = 40.0 + 24.0 * F64(cathedral.stack(site).buttresses.size)
    (plot(site).x + plot(site).width / 2.0 + clearance, plot(site).depth + 52.0)
  } else {
    (560.0, 500.0)
  }

  <CutOut x={800.0} depth={24.0} width={90.0} height={470.0}><scenery.Balloon/></CutOut>
  <CutOut x={x} depth={depth} width={80.0} height={110.0} class="guide"><people.Guide/></CutOut>
  <CutOut x={390.0} depth={548.0} width={220.0} height={80.0}>
    <people.Visitors first={0} count={5}/>
  </CutOut>
  <CutOut x={690.0} depth={556.0} width={140.0} height={80.0}>
    <people.Visitors first={5} count={3}/>
  </CutOut>
}

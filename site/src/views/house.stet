// A cutaway of a house, in which each planned job is colored in.
import ../rules/job { Job }
import ../rules/work { Work }

pub view House(work: Work) {
  <svg viewBox="0 0 340 200" aria-hidden="true">
    <rect class="sky" width="340" height="200"/>
    <circle class="sun" cx="296" cy="38" r="17"/>
    <path class="hills" d="M0 150Q60 104 140 140T340 124V200H0Z"/>
    <path class="tree" d="M32 84l15 32h-7l13 28h-9l12 24H35v14h-6v-14H8l12-24h-9l13-28h-7Z"/>
    <rect class="ground" y="180" width="340" height="20"/>
    <path class="building" d="M204 56V32h15v36Z"/>
    <path class="building" d="M74 180V84l86-60 86 60v96Z"/>
    <path class="roof" d="M63 90l97-68 97 68"/>
    <rect class="glass" x="100" y="104" width="32" height="32"/>
    <path class="line" d="M116 104v32M100 120h32"/>
    <rect class="door" x="148" y="124" width="28" height="56"/>
    for job in Job.all {
      <g class="part {job.name}" class.planned={work.has(job)}><Part job={job}/></g>
    }
  </svg>
}

view Part(job: Job) {
  match job {
    :attic => <path d="M80 87l20-15q10-10 20 0q10-10 20 0q10-10 20 0q10-10 20 0q10-10 20 0q10-10 20 0l20 15Z"/>
    :walls => <path d="M78 91h10v86H78ZM232 91h10v86h-10Z"/>
    :sealing => <path d="M97 101h38v38H97ZM145 180v-59h34v59"/>
    :heat_pump => {
      <path d="M247 168h13"/>
      <rect x="260" y="142" width="56" height="37" rx="5"/>
      <circle cx="280" cy="160" r="13"/>
      <path d="M280 151v18M271 160h18M300 152h10M300 160h10M300 168h10"/>
    }
    :water_heater => {
      <rect x="196" y="130" width="26" height="48" rx="9"/>
      <path d="M209 145q11 16 0 17q-11-1 0-17Z"/>
    }
    :panel => {
      <rect x="198" y="95" width="22" height="27" rx="3"/>
      <path d="M211 100l-6 9h8l-6 9"/>
    }
  }
}

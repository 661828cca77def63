<style>
  text { font: 12px "Helvetica Neue", Arial, sans-serif; fill: #27303b }
  .paper { fill: #fff }
  .title { font-size: 26px; font-weight: bold }
  .lead { font-size: 15px }
  .heading { font-size: 15px; font-weight: bold }
  .note { fill: #626c79 }
  .tick { font-size: 10px; fill: #626c79 }
  .strong { font-weight: bold }
  .middle { text-anchor: middle }
  .end { text-anchor: end }
  .grid { stroke: #dfe3e8; stroke-width: 0.6 }
  .axis { stroke: #8d96a2; stroke-width: 0.8 }
  .term { fill: #bcd9ee }
  .exams { fill: #f7d89c }
  .vacation { fill: #e9ebee }
  .wash { opacity: 0.2 }
  .application { fill: #fff; stroke: #b0397f; stroke-width: 1.6 }
  .broken { fill: #27303b }
  .visits { fill: #526073 }
  .trend { fill: #5f93c0 }
  .term-rhythm { fill: #3a9c8b }
  .weekday-rhythm { fill: #8468b8 }
  .surprise { fill: #7b8592 }
  .high { fill: #c8431b }
  .high-line { stroke: #c8431b; stroke-width: 0.7 }
  .low { fill: #1a5fd0 }
  .low-line { stroke: #1a5fd0; stroke-width: 0.7 }
  .label { stroke: #fff; stroke-width: 3; stroke-linejoin: round; paint-order: stroke }
  .overflow { fill: #27303b }
  .panel-title { font-size: 10.5px }
  .year { fill: currentColor; stroke: currentColor; stroke-width: 1.1 }
  .year-0 { color: #1c2530; stroke-width: 1.7 }
  .year-1 { color: #2f9a88 }
  .year-2 { color: #9b82cc }
  .year-3 { color: #dbb25a }
  .year-older { color: #c3c9d1 }
  .day { fill: #27303b; fill-opacity: 0 }
  .day:hover { fill-opacity: 0.5 }
</style>

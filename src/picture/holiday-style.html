<style>
  .holiday-effect { fill: #d98a1f }
  .holiday { fill: #fbe3bd; stroke: #c27408; stroke-width: 1 }
</style>

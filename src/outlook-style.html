<style>
.earlier { stroke-width: 1.5; stroke-opacity: .25 }
.planned { stroke-width: 2 }
</style>

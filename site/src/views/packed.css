.hatch-gap { fill: var(--waste-pale) }
.hatch-line { fill: var(--waste) }

@media (prefers-reduced-motion: no-preference) {
  .flying .copy { animation: fly-in 0.8s cubic-bezier(0.2, 0.7, 0.25, 1) backwards }
  .leftover { animation: show-up 0.6s backwards }
}

@keyframes fly-in {
  from { transform: translate(var(--from-x), var(--from-y)) rotate(0deg); opacity: 0 }
  25% { opacity: 1 }
}

@keyframes show-up {
  from { opacity: 0 }
}

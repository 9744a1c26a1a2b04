.dishwasher { display: block; overflow: visible; stroke-linecap: round; stroke-linejoin: round }

.strap, .sleeve, .glove, .line, .eyes, .band, .gleam { fill: none }
.shirt { fill: #4f86b8 }
.sleeve { stroke: #4479a9; stroke-width: 28 }
.glove { stroke: #f6c635; stroke-width: 25 }
.thumb { stroke-width: 11 }
.apron { fill: #d9503a }
.strap { stroke: #d9503a; stroke-width: 7 }
.skin { fill: #dfa57c }
.ears { stroke: #dfa57c; stroke-width: 16 }
.hair, .grin { fill: #3a2a22 }
.cap { fill: #fff; stroke: #c9d3d3; stroke-width: 2 }
.band { stroke: #d9503a; stroke-width: 6 }
.cheek { fill: #d9503a; opacity: 0.3 }
.line { stroke: #3a2a22; stroke-width: 3.5 }
.eyes { stroke: #3a2a22; stroke-width: 7 }
.suds { fill: #fff }
.bubble { fill: #fff6; stroke: #8cc3d8; stroke-width: 2 }
.basin { fill: #aab5bb }
.lip { fill: #8d999f }
.gleam { stroke: #fff9; stroke-width: 5 }

.head { transform-origin: 123px 130px; transition: rotate 0.4s }
.arm { transform-origin: 76px 168px }
.is-scrubbing .head { rotate: 7deg }
.is-scrubbing .arm { animation: scrub 0.22s ease-in-out infinite alternate }
.is-scrubbing .bubble, .is-proud .bubble { animation: float 1.8s ease-out infinite }
.is-proud .arm { animation: scrub 0.3s ease-in-out 8 alternate }

@keyframes scrub { from { rotate: -5deg } to { rotate: 6deg } }
@keyframes float { from { translate: 0 20px; opacity: 0 } 25% { opacity: 1 } to { translate: 6px -60px; opacity: 0 } }

<style>
text { font: 14px "Trebuchet MS", "DejaVu Sans", sans-serif; fill: #3b3226 }
.title { font: bold 25px Georgia, "DejaVu Serif", serif }
.label { font-size: 13px; text-anchor: middle; stroke: #fffaf0; stroke-width: 3.5px; stroke-linejoin: round; paint-order: stroke }
.pointer-edge { fill: none; stroke: #fffaf0; stroke-width: 3 }
.pointer { fill: none; stroke: #3b3226; stroke-width: 1.2 }
.dot { fill: #fffaf0; stroke: #3b3226 }
.badge { font-weight: bold; text-anchor: middle; fill: #fff }
.building { fill: #a9746a; stroke: #573832; stroke-width: 1.5; stroke-linejoin: round }
.post { fill: #a57c4c; stroke: #4d361d; stroke-width: 1.5; stroke-linejoin: round }
.rope { fill: none; stroke: #4a2c12; stroke-width: 2.2; stroke-linecap: round }
.wound { fill: none; stroke: #e8590c; stroke-width: 2.8; stroke-linecap: round }
.catch { fill: #fffaf0; stroke: #e8590c; stroke-width: 1.5 }
.free { fill: #7a5a3a }
.held { fill: #e8590c; stroke: #8f3200; stroke-width: .8 }
.span { font-size: 13px; text-anchor: middle; fill: #fff }
.lap { font-weight: bold }
.anticlockwise { fill: #1971c2 }
.clockwise { fill: #9c36b5 }
.way { fill: none; stroke: #1b1464; stroke-width: 2.5; stroke-dasharray: 1 6; stroke-linecap: round }
</style>
<defs>
<pattern id="tufts" width="74" height="62" patternUnits="userSpaceOnUse">
<path d="M12 16l-3-6m5 6v-8m2 8l3-6M50 44l-3-6m5 6v-8m2 8l3-6M57 14l-2-5m4 5l2-5M22 50l-2-5m4 5l2-5" fill="none" stroke="#3f7a35" stroke-opacity=".45" stroke-linecap="round"/>
</pattern>
<g id="flower">
<circle cy="-2.8" r="2"/><circle cx="2.7" cy="-.9" r="2"/><circle cx="1.6" cy="2.3" r="2"/><circle cx="-1.6" cy="2.3" r="2"/><circle cx="-2.7" cy="-.9" r="2"/><circle r="1.4" fill="#f6b93b"/>
</g>
<pattern id="flowers" width="26" height="26" patternUnits="userSpaceOnUse">
<rect width="26" height="26" fill="#5d4433"/>
<use href="#flower" x="6.5" y="6.5" fill="#f78fb3"/><use href="#flower" x="19.5" y="19.5" fill="#fff3d6"/>
<path d="M17 9q1-5 6-5q-1 5-6 5M4 22q1-5 6-5q-1 5-6 5" fill="#79b35c"/>
</pattern>
<g id="flag">
<path d="M0 0v-20" stroke="#3b3226" stroke-width="1.5"/><path d="M0-20l14 5l-14 5z" stroke="#fffaf0"/>
</g>
<g id="goat" stroke="#4a4038" stroke-width="1.2" stroke-linecap="round" stroke-linejoin="round">
<ellipse cx="-13" cy="21" rx="17" ry="3" fill="#000" opacity=".18" stroke="none"/>
<path d="M-23 10l-1 10M-19 11v9M-8 11v9M-4 10l1 10" stroke-width="2.4"/>
<path d="M-26 3q-5-3-4-8q4 2 6 5z" fill="#fff"/>
<path d="M-22-1h15l5-8l8 4l-5 12q-1 6-8 6h-14q-7 0-7-7t6-7z" fill="#fff"/>
<path d="M-19-.4q0 7 5 7t6-7z" fill="#c49a6c" stroke="none"/>
<path d="M3-13q-2-8-10-7q5 2 6 8z" fill="#d9bf8f"/>
<path d="M8-3l1 7l3-6z" fill="#e9e2d6"/>
<path d="M-2-9q1-6 7-4l9 7q1 4-3 4l-8-1q-5-1-5-6z" fill="#fff"/>
<path d="M0-10q-6-2-9 2q5 2 9-2z" fill="#c49a6c"/>
<circle cx="5" cy="-8.5" r="1.1" fill="#222" stroke="none"/>
<path d="M-5.5-3l8.5 4.5" stroke="#c92a2a" stroke-width="2.6"/>
</g>
</defs>

<svg xmlns="http://www.w3.org/2000/svg" width="900" height="894" viewBox="0 0 900 894">
<title>The plan grazes 1055 of the paddock&#39;s 1112 m².</title>
<style>
text { font: 14px "Trebuchet MS", "DejaVu Sans", sans-serif; fill: #3b3226 }
.title { font: bold 25px Georgia, "DejaVu Serif", serif }
.label { font-size: 13px; text-anchor: middle; stroke: #fffaf0; stroke-width: 3.5px; stroke-linejoin: round; paint-order: stroke }
.pointer-edge { fill: none; stroke: #fffaf0; stroke-width: 3 }
.pointer { fill: none; stroke: #3b3226; stroke-width: 1.2 }
.dot { fill: #fffaf0; stroke: #3b3226 }
.badge { font-weight: bold; text-anchor: middle; fill: #fff }
.building { fill: #a9746a; stroke: #573832; stroke-width: 1.5; stroke-linejoin: round }
.post { fill: #a57c4c; stroke: #4d361d; stroke-width: 1.5; stroke-linejoin: round }
.rope { fill: none; stroke: #4a2c12; stroke-width: 2.2; stroke-linecap: round }
.wound { fill: none; stroke: #e8590c; stroke-width: 2.8; stroke-linecap: round }
.catch { fill: #fffaf0; stroke: #e8590c; stroke-width: 1.5 }
.free { fill: #7a5a3a }
.held { fill: #e8590c; stroke: #8f3200; stroke-width: .8 }
.span { font-size: 13px; text-anchor: middle; fill: #fff }
.lap { font-weight: bold }
.anticlockwise { fill: #1971c2 }
.clockwise { fill: #9c36b5 }
.way { fill: none; stroke: #1b1464; stroke-width: 2.5; stroke-dasharray: 1 6; stroke-linecap: round }
</style>
<defs>
<pattern id="tufts" width="74" height="62" patternUnits="userSpaceOnUse">
<path d="M12 16l-3-6m5 6v-8m2 8l3-6M50 44l-3-6m5 6v-8m2 8l3-6M57 14l-2-5m4 5l2-5M22 50l-2-5m4 5l2-5" fill="none" stroke="#3f7a35" stroke-opacity=".45" stroke-linecap="round"/>
</pattern>
<g id="flower">
<circle cy="-2.8" r="2"/><circle cx="2.7" cy="-.9" r="2"/><circle cx="1.6" cy="2.3" r="2"/><circle cx="-1.6" cy="2.3" r="2"/><circle cx="-2.7" cy="-.9" r="2"/><circle r="1.4" fill="#f6b93b"/>
</g>
<pattern id="flowers" width="26" height="26" patternUnits="userSpaceOnUse">
<rect width="26" height="26" fill="#5d4433"/>
<use href="#flower" x="6.5" y="6.5" fill="#f78fb3"/><use href="#flower" x="19.5" y="19.5" fill="#fff3d6"/>
<path d="M17 9q1-5 6-5q-1 5-6 5M4 22q1-5 6-5q-1 5-6 5" fill="#79b35c"/>
</pattern>
<g id="flag">
<path d="M0 0v-20" stroke="#3b3226" stroke-width="1.5"/><path d="M0-20l14 5l-14 5z" stroke="#fffaf0"/>
</g>
<g id="goat" stroke="#4a4038" stroke-width="1.2" stroke-linecap="round" stroke-linejoin="round">
<ellipse cx="-13" cy="21" rx="17" ry="3" fill="#000" opacity=".18" stroke="none"/>
<path d="M-23 10l-1 10M-19 11v9M-8 11v9M-4 10l1 10" stroke-width="2.4"/>
<path d="M-26 3q-5-3-4-8q4 2 6 5z" fill="#fff"/>
<path d="M-22-1h15l5-8l8 4l-5 12q-1 6-8 6h-14q-7 0-7-7t6-7z" fill="#fff"/>
<path d="M-19-.4q0 7 5 7t6-7z" fill="#c49a6c" stroke="none"/>
<path d="M3-13q-2-8-10-7q5 2 6 8z" fill="#d9bf8f"/>
<path d="M8-3l1 7l3-6z" fill="#e9e2d6"/>
<path d="M-2-9q1-6 7-4l9 7q1 4-3 4l-8-1q-5-1-5-6z" fill="#fff"/>
<path d="M0-10q-6-2-9 2q5 2 9-2z" fill="#c49a6c"/>
<circle cx="5" cy="-8.5" r="1.1" fill="#222" stroke="none"/>
<path d="M-5.5-3l8.5 4.5" stroke="#c92a2a" stroke-width="2.6"/>
</g>
</defs>
<style>@media print { g { visibility: visible !important } }</style>
<rect width="900" height="894" fill="#fff"/>
<text class="title" x="24" y="43">Where to Move the Stake</text>
<text class="summary" x="24" y="72">The plan grazes 1055 of the paddock&#39;s 1112 m².</text>
<clipPath id="map"><rect x="24" y="88" width="852" height="640" rx="12"/></clipPath>
<g clip-path="url(#map)">
<rect x="24" y="88" width="852" height="640" fill="#f6f6f0"/>
<polygon points="204.6,551.2 647.7,551.2 647.7,218.8 204.6,218.8" fill="#9ccb84"/>
<g stroke-width=".9" stroke-linejoin="round">
<g><animate attributeName="visibility" calcMode="discrete" dur="15.56s" repeatCount="indefinite" keyTimes="0;0.8357143" values="hidden;visible"/>
<g id="ground-7" class="ground" fill="#dcc3a5" stroke="#dcc3a5">
<path d="M481.5,373.9L581.1,373.9A99.6,99.6 0 0 0 579.2,354.4Z"/>
<path d="M481.5,373.9L536.9,362.9L481.5,362.9Z"/>
<path d="M481.5,373.9L481.5,362.9L459.4,362.9Z"/>
<path d="M481.5,373.9L392.4,329.4A99.6,99.6 0 0 0 381.9,373.9Z"/>
<path d="M481.5,373.9L381.9,373.9A99.6,99.6 0 0 0 481.5,473.5Z"/>
<path d="M481.5,373.9L481.5,473.5A99.6,99.6 0 0 0 484.8,473.5Z"/>
<path d="M481.5,373.9L483.7,440.4L483.9,438.7Z"/>
<path d="M481.5,373.9L483.9,438.7L484.4,437Z"/>
<path d="M481.5,373.9L484.4,437L485.2,435.5Z"/>
<path d="M481.5,373.9L485.2,435.5L486.3,434.1Z"/>
<path d="M481.5,373.9L486.3,434.1L487.7,433Z"/>
<path d="M481.5,373.9L487.7,433L489.2,432.2Z"/>
<path d="M481.5,373.9L489.2,432.2L490.9,431.7Z"/>
<path d="M481.5,373.9L490.9,431.7L492.6,431.5Z"/>
<path d="M481.5,373.9L492.6,431.5L494.3,431.7Z"/>
<path d="M481.5,373.9L494.3,431.7L496,432.2Z"/>
<path d="M481.5,373.9L496,432.2L497.5,433Z"/>
<path d="M481.5,373.9L497.5,433L498.9,434.1Z"/>
<path d="M481.5,373.9L498.9,434.1L500,435.5Z"/>
<path d="M481.5,373.9L500,435.5L500.8,437Z"/>
<path d="M481.5,373.9L510.6,469.2A99.6,99.6 0 0 0 581.1,373.9Z"/>
<path d="M459.4,362.9L392.4,329.4A74.8,74.8 0 0 1 459.4,288Z"/>
<path d="M536.9,362.9L579.2,354.4A43.1,43.1 0 0 0 536.9,319.8Z"/>
<path d="M500.8,437L510.6,469.2A33.6,33.6 0 0 1 510.4,469.2Z"/>
<path d="M483.7,440.4L484.8,473.5A33.1,33.1 0 0 0 487.1,473.3Z"/>
<path d="M501.3,438.7L510.4,469.2A31.9,31.9 0 0 1 504.5,470.4Z"/>
<path d="M483.9,442.1L487.1,473.3A31.3,31.3 0 0 0 492.9,472.2Z"/>
<path d="M501.5,440.4L504.5,470.4A30.2,30.2 0 0 1 501.5,470.6Z"/>
<path d="M501.5,440.4L501.5,470.6A30.2,30.2 0 0 1 498.4,470.4Z"/>
<path d="M484.4,443.8L492.9,472.2A29.6,29.6 0 0 0 498.4,469.9Z"/>
<path d="M501.3,442.1L498.4,470.4A28.4,28.4 0 0 1 493.1,469.4Z"/>
<path d="M485.2,445.3L498.4,469.9A27.9,27.9 0 0 0 502.9,466.9Z"/>
<path d="M500.8,443.8L493.1,469.4A26.7,26.7 0 0 1 488.2,467.3Z"/>
<path d="M486.3,446.7L502.9,466.9A26.1,26.1 0 0 0 506.5,463.2Z"/>
<path d="M500,445.3L488.2,467.3A25,25 0 0 1 484.2,464.6Z"/>
<path d="M487.7,447.8L506.5,463.2A24.4,24.4 0 0 0 509.2,459.3Z"/>
<path d="M498.9,446.7L484.2,464.6A23.2,23.2 0 0 1 480.9,461.4Z"/>
<path d="M489.2,448.6L509.2,459.3A22.7,22.7 0 0 0 510.9,455.1Z"/>
<path d="M497.5,447.8L480.9,461.4A21.5,21.5 0 0 1 478.6,457.9Z"/>
<path d="M490.9,449.1L510.9,455.1A20.9,20.9 0 0 0 511.7,451.2Z"/>
<path d="M496,448.6L478.6,457.9A19.7,19.7 0 0 1 477.1,454.3Z"/>
<path d="M459.4,307.5L459.4,288A19.4,19.4 0 0 1 478.8,307.5Z"/>
<path d="M492.6,449.3L511.7,451.2A19.2,19.2 0 0 0 511.8,449.3Z"/>
<path d="M492.6,449.3L511.8,449.3A19.2,19.2 0 0 0 511.7,447.3Z"/>
<path d="M494.3,449.1L477.1,454.3A18,18 0 0 1 476.4,450.9Z"/>
</g>
</g>
<g><animate attributeName="visibility" calcMode="discrete" dur="15.56s" repeatCount="indefinite" keyTimes="0;0.7071429" values="hidden;visible"/>
<g id="ground-6" class="ground" fill="#f9c4dc" stroke="#f9c4dc">
<path d="M215.7,440.4L278.6,440.4A62.9,62.9 0 0 0 215.7,377.5Z"/>
<path d="M215.7,440.4L215.7,377.5A62.9,62.9 0 0 0 152.7,440.4Z"/>
<path d="M215.7,440.4L152.7,440.4A62.9,62.9 0 0 0 215.7,503.3Z"/>
<path d="M215.7,440.4L215.7,503.3A62.9,62.9 0 0 0 278.6,440.4Z"/>
</g>
</g>
<g><animate attributeName="visibility" calcMode="discrete" dur="15.56s" repeatCount="indefinite" keyTimes="0;0.5785714" values="hidden;visible"/>
<g id="ground-5" class="ground" fill="#9fe3dc" stroke="#9fe3dc">
<path d="M614.4,551.2L747.3,551.2A132.8,132.8 0 0 0 614.4,418.4Z"/>
<path d="M614.4,551.2L614.4,418.4A132.8,132.8 0 0 0 481.6,551.2Z"/>
<path d="M614.4,551.2L481.6,551.2A132.8,132.8 0 0 0 614.4,684Z"/>
<path d="M614.4,551.2L614.4,684A132.8,132.8 0 0 0 747.3,551.2Z"/>
</g>
</g>
<g><animate attributeName="visibility" calcMode="discrete" dur="15.56s" repeatCount="indefinite" keyTimes="0;0.45" values="hidden;visible"/>
<g id="ground-4" class="ground" fill="#d5c6fa" stroke="#d5c6fa">
<path d="M260,551.2L337.7,551.2A77.8,77.8 0 0 0 260,473.4Z"/>
<path d="M260,551.2L260,473.4A77.8,77.8 0 0 0 182.2,551.2Z"/>
<path d="M260,551.2L182.2,551.2A77.8,77.8 0 0 0 260,628.9Z"/>
<path d="M260,551.2L260,628.9A77.8,77.8 0 0 0 337.7,551.2Z"/>
</g>
</g>
<g><animate attributeName="visibility" calcMode="discrete" dur="15.56s" repeatCount="indefinite" keyTimes="0;0.3214286" values="hidden;visible"/>
<g id="ground-3" class="ground" fill="#ffc999" stroke="#ffc999">
<path d="M625.5,241L734.5,241A109,109 0 0 0 625.5,132Z"/>
<path d="M625.5,241L625.5,132A109,109 0 0 0 516.5,241Z"/>
<path d="M625.5,241L516.5,241A109,109 0 0 0 625.5,350Z"/>
<path d="M625.5,241L625.5,350A109,109 0 0 0 734.5,241Z"/>
</g>
</g>
<g><animate attributeName="visibility" calcMode="discrete" dur="15.56s" repeatCount="indefinite" keyTimes="0;0.1928571" values="hidden;visible"/>
<g id="ground-2" class="ground" fill="#b5d8f7" stroke="#b5d8f7">
<path d="M470.4,506.9L612.2,506.9A141.8,141.8 0 0 0 531.9,379.1Z"/>
<path d="M470.4,506.9L500.8,443.8L500,445.3Z"/>
<path d="M470.4,506.9L500,445.3L498.9,446.7Z"/>
<path d="M470.4,506.9L498.9,446.7L497.5,447.8Z"/>
<path d="M470.4,506.9L497.5,447.8L496,448.6Z"/>
<path d="M470.4,506.9L496,448.6L494.3,449.1Z"/>
<path d="M470.4,506.9L494.3,449.1L492.6,449.3Z"/>
<path d="M470.4,506.9L492.6,449.3L490.9,449.1Z"/>
<path d="M470.4,506.9L490.9,449.1L489.2,448.6Z"/>
<path d="M470.4,506.9L489.2,448.6L487.7,447.8Z"/>
<path d="M470.4,506.9L487.7,447.8L486.3,446.7Z"/>
<path d="M470.4,506.9L486.3,446.7L485.2,445.3Z"/>
<path d="M470.4,506.9L485.2,445.3L484.4,443.8Z"/>
<path d="M470.4,506.9L484.4,443.8L483.9,442.1Z"/>
<path d="M470.4,506.9L483.9,442.1L483.7,440.4Z"/>
<path d="M470.4,506.9L483.7,440.4L483.9,438.7Z"/>
<path d="M470.4,506.9L497.9,367.8A141.8,141.8 0 0 0 470.4,365.1Z"/>
<path d="M470.4,506.9L470.4,365.1A141.8,141.8 0 0 0 373.7,403.2Z"/>
<path d="M470.4,506.9L392.9,423.8L381.8,451.5Z"/>
<path d="M470.4,506.9L381.8,451.5L348.6,440.4Z"/>
<path d="M470.4,506.9L346,439A141.8,141.8 0 0 0 328.6,506.9Z"/>
<path d="M470.4,506.9L328.6,506.9A141.8,141.8 0 0 0 470.4,648.7Z"/>
<path d="M470.4,506.9L470.4,648.7A141.8,141.8 0 0 0 612.2,506.9Z"/>
<path d="M483.9,438.7L497.9,367.8A72.3,72.3 0 0 1 504.7,369.4Z"/>
<path d="M500.8,443.8L531.9,379.1A71.8,71.8 0 0 0 521.4,375Z"/>
<path d="M484.4,437L504.7,369.4A70.5,70.5 0 0 1 517.7,374.8Z"/>
<path d="M501.3,442.1L521.4,375A70.1,70.1 0 0 0 508.4,372.4Z"/>
<path d="M485.2,435.5L517.7,374.8A68.8,68.8 0 0 1 528.8,382.2Z"/>
<path d="M501.5,440.4L508.4,372.4A68.3,68.3 0 0 0 501.5,372.1Z"/>
<path d="M501.5,440.4L501.5,372.1A68.3,68.3 0 0 0 494.5,372.4Z"/>
<path d="M486.3,434.1L528.8,382.2A67.1,67.1 0 0 1 538.2,391.6Z"/>
<path d="M501.3,438.7L494.5,372.4A66.6,66.6 0 0 0 482.1,374.9Z"/>
<path d="M487.7,433L538.2,391.6A65.3,65.3 0 0 1 545.3,402.2Z"/>
<path d="M500.8,437L482.1,374.9A64.9,64.9 0 0 0 470.1,379.9Z"/>
<path d="M489.2,432.2L545.3,402.2A63.6,63.6 0 0 1 550.1,413.9Z"/>
<path d="M500,435.5L470.1,379.9A63.1,63.1 0 0 0 460,386.6Z"/>
<path d="M490.9,431.7L550.1,413.9A61.9,61.9 0 0 1 552.4,425.4Z"/>
<path d="M498.9,434.1L460,386.6A61.4,61.4 0 0 0 451.4,395.2Z"/>
<path d="M492.6,431.5L552.4,425.4A60.1,60.1 0 0 1 552.7,431.5Z"/>
<path d="M492.6,431.5L552.7,431.5A60.1,60.1 0 0 1 552.4,437.7Z"/>
<path d="M497.5,433L451.4,395.2A59.6,59.6 0 0 0 445,404.9Z"/>
<path d="M494.3,431.7L552.4,437.7A58.4,58.4 0 0 1 550.2,448.5Z"/>
<path d="M496,432.2L445,404.9A57.9,57.9 0 0 0 440.5,415.6Z"/>
<path d="M392.9,423.8L373.7,403.2A28.1,28.1 0 0 0 366.2,414.9Z"/>
<path d="M348.6,440.4L346,439A3,3 0 0 1 348.6,437.4Z"/>
<path d="M348.6,440.4L348.6,437.4A3,3 0 0 1 349.7,437.6Z"/>
</g>
</g>
<g><animate attributeName="visibility" calcMode="discrete" dur="15.56s" repeatCount="indefinite" keyTimes="0;0.0642857" values="hidden;visible"/>
<g id="ground-1" class="ground" fill="#f5e08c" stroke="#f5e08c">
<path d="M337.5,307.5L479.7,307.5A142.2,142.2 0 0 0 337.5,165.2Z"/>
<path d="M337.5,307.5L337.5,165.2A142.2,142.2 0 0 0 195.3,307.5Z"/>
<path d="M337.5,307.5L195.3,307.5A142.2,142.2 0 0 0 337.5,449.7Z"/>
<path d="M337.5,307.5L337.5,449.7A142.2,142.2 0 0 0 349.3,449.2Z"/>
<path d="M337.5,307.5L348.6,440.4L359.7,412.7Z"/>
<path d="M337.5,307.5L359.7,412.7L392.9,423.8Z"/>
<path d="M337.5,307.5L398.7,435.9A142.2,142.2 0 0 0 456.8,384.9Z"/>
<path d="M337.5,307.5L378.7,334.2L377.9,333.5Z"/>
<path d="M337.5,307.5L377.9,333.5L377.2,332.7Z"/>
<path d="M337.5,307.5L377.2,332.7L376.7,331.7Z"/>
<path d="M337.5,307.5L376.7,331.7L376.4,330.7Z"/>
<path d="M337.5,307.5L376.4,330.7L376.3,329.6Z"/>
<path d="M337.5,307.5L376.3,329.6L376.4,328.5Z"/>
<path d="M337.5,307.5L376.4,328.5L376.7,327.5Z"/>
<path d="M337.5,307.5L376.7,327.5L377.2,326.5Z"/>
<path d="M337.5,307.5L377.2,326.5L377.9,325.7Z"/>
<path d="M337.5,307.5L377.9,325.7L378.7,325Z"/>
<path d="M337.5,307.5L378.7,325L379.7,324.5Z"/>
<path d="M337.5,307.5L379.7,324.5L380.7,324.2Z"/>
<path d="M337.5,307.5L380.7,324.2L381.8,324.1Z"/>
<path d="M337.5,307.5L381.8,324.1L382.9,324.2Z"/>
<path d="M337.5,307.5L382.9,324.2L383.9,324.5Z"/>
<path d="M337.5,307.5L459.4,352.2L459.4,307.5Z"/>
<path d="M378.7,334.2L456.8,384.9A93.1,93.1 0 0 0 460.6,378.5Z"/>
<path d="M383.9,324.5L459.4,352.2L459.4,362.9Z"/>
<path d="M383.9,324.5L466.6,366.6A92.8,92.8 0 0 1 465.6,368.6Z"/>
<path d="M379.7,334.7L460.6,378.5A92,92 0 0 0 466.4,365.4Z"/>
<path d="M379.7,334.7L459.4,362.9L459.4,358.7Z"/>
<path d="M384.9,325L465.6,368.6A91.7,91.7 0 0 1 455.9,383Z"/>
<path d="M380.7,335.1L459.4,358.7L459.4,343.1Z"/>
<path d="M385.7,325.7L455.9,383A90.6,90.6 0 0 1 442.9,396Z"/>
<path d="M381.8,335.2L459.4,343.1L459.4,335.2Z"/>
<path d="M381.8,335.2L459.4,335.2L459.4,327.3Z"/>
<path d="M386.4,326.5L442.9,396A89.5,89.5 0 0 1 429,405.3Z"/>
<path d="M382.9,335.1L459.4,327.3L459.4,312Z"/>
<path d="M386.9,327.5L429,405.3A88.4,88.4 0 0 1 412.4,412.2Z"/>
<path d="M383.9,334.7L459.4,312L459.4,307.5Z"/>
<path d="M383.9,334.7L466.4,304.9A87.7,87.7 0 0 0 461.1,293.1Z"/>
<path d="M387.2,328.5L412.4,412.2A87.4,87.4 0 0 1 396.1,415.4Z"/>
<path d="M384.9,334.2L461.1,293.1A86.6,86.6 0 0 0 452,279.5Z"/>
<path d="M387.4,329.6L396.1,415.4A86.3,86.3 0 0 1 387.4,415.9Z"/>
<path d="M387.4,329.6L387.4,415.9A86.3,86.3 0 0 1 378.6,415.4Z"/>
<path d="M385.7,333.5L452,279.5A85.5,85.5 0 0 0 439.7,267.2Z"/>
<path d="M387.2,330.7L378.6,415.4A85.2,85.2 0 0 1 362.7,412.3Z"/>
<path d="M386.4,332.7L439.7,267.2A84.4,84.4 0 0 0 426.5,258.4Z"/>
<path d="M386.9,331.7L362.7,412.3A84.1,84.1 0 0 1 347,405.7Z"/>
<path d="M392.9,423.8L398.7,435.9A13.4,13.4 0 0 1 392.9,437.2Z"/>
<path d="M392.9,423.8L392.9,437.2A13.4,13.4 0 0 1 387.9,436.2Z"/>
<path d="M348.6,440.4L349.3,449.2A8.8,8.8 0 0 0 357,443.2Z"/>
<path d="M459.4,362.9L466.6,366.6A8.2,8.2 0 0 0 467.5,362.9Z"/>
</g>
</g>
</g>
<g><animate attributeName="visibility" calcMode="discrete" dur="15.56s" repeatCount="indefinite" keyTimes="0;0.0642857" values="hidden;visible"/>
<path class="rim" d="M479.7,307.5A142.2,142.2 0 0 0 337.5,165.2M337.5,165.2A142.2,142.2 0 0 0 195.3,307.5M195.3,307.5A142.2,142.2 0 0 0 337.5,449.7M337.5,449.7A142.2,142.2 0 0 0 349.3,449.2M398.7,435.9A142.2,142.2 0 0 0 456.8,384.9M456.8,384.9A93.1,93.1 0 0 0 460.6,378.5M466.6,366.6A92.8,92.8 0 0 1 465.6,368.6M460.6,378.5A92,92 0 0 0 464.4,370.7M465.6,368.6A91.7,91.7 0 0 1 464.2,371.1M398.7,435.9A13.4,13.4 0 0 1 392.9,437.2M392.9,437.2A13.4,13.4 0 0 1 387.9,436.2M349.3,449.2A8.8,8.8 0 0 0 357,443.2M466.6,366.6A8.2,8.2 0 0 0 467.5,362.9" fill="none" stroke="#8a6d00"/>
</g>
<g><animate attributeName="visibility" calcMode="discrete" dur="15.56s" repeatCount="indefinite" keyTimes="0;0.1928571" values="hidden;visible"/>
<path class="rim" d="M612.2,506.9A141.8,141.8 0 0 0 531.9,379.1M497.9,367.8A141.8,141.8 0 0 0 470.4,365.1M470.4,365.1A141.8,141.8 0 0 0 373.7,403.2M346,439A141.8,141.8 0 0 0 328.6,506.9M328.6,506.9A141.8,141.8 0 0 0 470.4,648.7M470.4,648.7A141.8,141.8 0 0 0 612.2,506.9M497.9,367.8A72.3,72.3 0 0 1 504.7,369.4M531.9,379.1A71.8,71.8 0 0 0 521.4,375M504.7,369.4A70.5,70.5 0 0 1 515.2,373.6M521.4,375A70.1,70.1 0 0 0 515,373.4M373.7,403.2A28.1,28.1 0 0 0 366.2,414.9M346,439A3,3 0 0 1 348.6,437.4M348.6,437.4A3,3 0 0 1 349.7,437.6" fill="none" stroke="#1864ab"/>
</g>
<g><animate attributeName="visibility" calcMode="discrete" dur="15.56s" repeatCount="indefinite" keyTimes="0;0.3214286" values="hidden;visible"/>
<path class="rim" d="M734.5,241A109,109 0 0 0 625.5,132M625.5,132A109,109 0 0 0 516.5,241M516.5,241A109,109 0 0 0 625.5,350M625.5,350A109,109 0 0 0 734.5,241" fill="none" stroke="#b8480a"/>
</g>
<g><animate attributeName="visibility" calcMode="discrete" dur="15.56s" repeatCount="indefinite" keyTimes="0;0.45" values="hidden;visible"/>
<path class="rim" d="M337.7,551.2A77.8,77.8 0 0 0 260,473.4M260,473.4A77.8,77.8 0 0 0 182.2,551.2M182.2,551.2A77.8,77.8 0 0 0 260,628.9M260,628.9A77.8,77.8 0 0 0 337.7,551.2" fill="none" stroke="#5f3dc4"/>
</g>
<g><animate attributeName="visibility" calcMode="discrete" dur="15.56s" repeatCount="indefinite" keyTimes="0;0.5785714" values="hidden;visible"/>
<path class="rim" d="M747.3,551.2A132.8,132.8 0 0 0 614.4,418.4M614.4,418.4A132.8,132.8 0 0 0 481.6,551.2M481.6,551.2A132.8,132.8 0 0 0 614.4,684M614.4,684A132.8,132.8 0 0 0 747.3,551.2" fill="none" stroke="#0b7285"/>
</g>
<g><animate attributeName="visibility" calcMode="discrete" dur="15.56s" repeatCount="indefinite" keyTimes="0;0.7071429" values="hidden;visible"/>
<path class="rim" d="M278.6,440.4A62.9,62.9 0 0 0 215.7,377.5M215.7,377.5A62.9,62.9 0 0 0 152.7,440.4M152.7,440.4A62.9,62.9 0 0 0 215.7,503.3M215.7,503.3A62.9,62.9 0 0 0 278.6,440.4" fill="none" stroke="#a61e4d"/>
</g>
<g><animate attributeName="visibility" calcMode="discrete" dur="15.56s" repeatCount="indefinite" keyTimes="0;0.8357143" values="hidden;visible"/>
<path class="rim" d="M581.1,373.9A99.6,99.6 0 0 0 579.2,354.4M392.4,329.4A99.6,99.6 0 0 0 381.9,373.9M381.9,373.9A99.6,99.6 0 0 0 481.5,473.5M481.5,473.5A99.6,99.6 0 0 0 484.8,473.5M510.6,469.2A99.6,99.6 0 0 0 581.1,373.9M392.4,329.4A74.8,74.8 0 0 1 459.4,288M579.2,354.4A43.1,43.1 0 0 0 536.9,319.8M510.6,469.2A33.6,33.6 0 0 1 510.4,469.2M484.8,473.5A33.1,33.1 0 0 0 487.1,473.3M510.4,469.2A31.9,31.9 0 0 1 504.5,470.4M487.1,473.3A31.3,31.3 0 0 0 492.9,472.2M504.5,470.4A30.2,30.2 0 0 1 501.5,470.6M501.5,470.6A30.2,30.2 0 0 1 498.4,470.4M492.9,472.2A29.6,29.6 0 0 0 497.5,470.3M498.4,470.4A28.4,28.4 0 0 1 497.5,470.3M459.4,288A19.4,19.4 0 0 1 478.8,307.5" fill="none" stroke="#6b4423"/>
</g>

<g id="beds" fill="url(#flowers)" stroke="#3e2c20" stroke-width="1.5">
<polygon points="481.5,307.5 525.8,307.5 525.8,285.3 481.5,285.3"/>
<polygon points="271,473.6 315.4,484.7 326.4,451.5 282.1,440.4"/>
<polygon points="581.2,418.2 614.4,418.2 614.4,351.8 581.2,351.8"/>
</g>
<polygon class="building" points="459.4,362.9 536.9,362.9 536.9,307.5 459.4,307.5"/>
<polygon class="building" points="348.6,440.4 381.8,451.5 392.9,423.8 359.7,412.7"/>
<polygon class="post" points="387.4,329.6 387.2,328.5 386.9,327.5 386.4,326.5 385.7,325.7 384.9,325 383.9,324.5 382.9,324.2 381.8,324.1 380.7,324.2 379.7,324.5 378.7,325 377.9,325.7 377.2,326.5 376.7,327.5 376.4,328.5 376.3,329.6 376.4,330.7 376.7,331.7 377.2,332.7 377.9,333.5 378.7,334.2 379.7,334.7 380.7,335.1 381.8,335.2 382.9,335.1 383.9,334.7 384.9,334.2 385.7,333.5 386.4,332.7 386.9,331.7 387.2,330.7"/>
<polygon class="post" points="501.5,440.4 501.3,438.7 500.8,437 500,435.5 498.9,434.1 497.5,433 496,432.2 494.3,431.7 492.6,431.5 490.9,431.7 489.2,432.2 487.7,433 486.3,434.1 485.2,435.5 484.4,437 483.9,438.7 483.7,440.4 483.9,442.1 484.4,443.8 485.2,445.3 486.3,446.7 487.7,447.8 489.2,448.6 490.9,449.1 492.6,449.3 494.3,449.1 496,448.6 497.5,447.8 498.9,446.7 500,445.3 500.8,443.8 501.3,442.1"/>

<polygon id="paddock" points="204.6,551.2 647.7,551.2 647.7,218.8 204.6,218.8" fill="none" stroke="#3b3226" stroke-width="2" stroke-dasharray="8 5"/>
<path d="M42,712v5h110.8v-5" fill="none" stroke="#3b3226" stroke-width="2"/>
<text class="label" x="97.4" y="710">10 m</text>
<text class="label" x="498.1" y="339.2">Barn</text>
<text class="label" x="370.7" y="466.5">Hen house</text>
<text class="label" x="381.8" y="350.2">Apple tree</text>
<text class="label" x="492.6" y="464.3">Trough</text>
<text class="label" x="503.7" y="278.3">Roses</text>
<text class="label" x="315.4" y="499.7">Cabbages</text>
<text class="label" x="597.8" y="344.8">Beans</text>
<g><animate attributeName="visibility" calcMode="discrete" dur="15.56s" repeatCount="indefinite" keyTimes="0;0.0642857" values="hidden;visible"/>
<g class="stake" transform="translate(337.5,307.5)">
<circle r="9" fill="#8a6d00" stroke="#fffaf0"/>
<text class="badge" y=".36em" style="font-size: 11px">1</text></g>
<text class="label" x="337.5" y="329.5">12.84 m</text>
</g>
<g><animate attributeName="visibility" calcMode="discrete" dur="15.56s" repeatCount="indefinite" keyTimes="0;0.1928571" values="hidden;visible"/>
<g class="stake" transform="translate(470.4,506.9)">
<circle r="9" fill="#1864ab" stroke="#fffaf0"/>
<text class="badge" y=".36em" style="font-size: 11px">2</text></g>
<text class="label" x="470.4" y="528.9">12.8 m</text>
</g>
<g><animate attributeName="visibility" calcMode="discrete" dur="15.56s" repeatCount="indefinite" keyTimes="0;0.3214286" values="hidden;visible"/>
<g class="stake" transform="translate(625.5,241)">
<circle r="9" fill="#b8480a" stroke="#fffaf0"/>
<text class="badge" y=".36em" style="font-size: 11px">3</text></g>
<text class="label" x="625.5" y="263">9.84 m</text>
</g>
<g><animate attributeName="visibility" calcMode="discrete" dur="15.56s" repeatCount="indefinite" keyTimes="0;0.45" values="hidden;visible"/>
<g class="stake" transform="translate(260,551.2)">
<circle r="9" fill="#5f3dc4" stroke="#fffaf0"/>
<text class="badge" y=".36em" style="font-size: 11px">4</text></g>
<text class="label" x="260" y="573.2">7.02 m</text>
</g>
<g><animate attributeName="visibility" calcMode="discrete" dur="15.56s" repeatCount="indefinite" keyTimes="0;0.5785714" values="hidden;visible"/>
<g class="stake" transform="translate(614.4,551.2)">
<circle r="9" fill="#0b7285" stroke="#fffaf0"/>
<text class="badge" y=".36em" style="font-size: 11px">5</text></g>
<text class="label" x="614.4" y="573.2">11.99 m</text>
</g>
<g><animate attributeName="visibility" calcMode="discrete" dur="15.56s" repeatCount="indefinite" keyTimes="0;0.7071429" values="hidden;visible"/>
<g class="stake" transform="translate(215.7,440.4)">
<circle r="9" fill="#a61e4d" stroke="#fffaf0"/>
<text class="badge" y=".36em" style="font-size: 11px">6</text></g>
<text class="label" x="215.7" y="462.4">5.68 m</text>
</g>
<g><animate attributeName="visibility" calcMode="discrete" dur="15.56s" repeatCount="indefinite" keyTimes="0;0.8357143" values="hidden;visible"/>
<g class="stake" transform="translate(481.5,373.9)">
<circle r="9" fill="#6b4423" stroke="#fffaf0"/>
<text class="badge" y=".36em" style="font-size: 11px">7</text></g>
<text class="label" x="481.5" y="395.9">8.99 m</text>
</g>
</g>
<text class="key" x="24" y="752">A stake&#39;s colour fills its fresh grass, and its line marks the rope&#39;s end. Green is ungrazed.</text>
<text class="key" x="24" y="772">The paddock is dashed. North is at the top, and places are metres east and north of 0,0.</text>
<g><animate attributeName="visibility" calcMode="discrete" dur="15.56s" repeatCount="indefinite" keyTimes="0;0.0642857" values="hidden;visible"/>
<g class="stake" transform="translate(33,798)">
<circle r="9" fill="#8a6d00" stroke="#fffaf0"/>
<text class="badge" y=".36em" style="font-size: 11px">1</text></g>
<text class="entry" x="50" y="803">-8,7 on 12.84 m of rope: 432 m² fresh</text>
</g>
<g><animate attributeName="visibility" calcMode="discrete" dur="15.56s" repeatCount="indefinite" keyTimes="0;0.1928571" values="hidden;visible"/>
<g class="stake" transform="translate(33,822)">
<circle r="9" fill="#1864ab" stroke="#fffaf0"/>
<text class="badge" y=".36em" style="font-size: 11px">2</text></g>
<text class="entry" x="50" y="827">4,-11 on 12.8 m of rope: 319 m² fresh</text>
</g>
<g><animate attributeName="visibility" calcMode="discrete" dur="15.56s" repeatCount="indefinite" keyTimes="0;0.3214286" values="hidden;visible"/>
<g class="stake" transform="translate(33,846)">
<circle r="9" fill="#b8480a" stroke="#fffaf0"/>
<text class="badge" y=".36em" style="font-size: 11px">3</text></g>
<text class="entry" x="50" y="851">18,13 on 9.84 m of rope: 121 m² fresh</text>
</g>
<g><animate attributeName="visibility" calcMode="discrete" dur="15.56s" repeatCount="indefinite" keyTimes="0;0.45" values="hidden;visible"/>
<g class="stake" transform="translate(33,870)">
<circle r="9" fill="#5f3dc4" stroke="#fffaf0"/>
<text class="badge" y=".36em" style="font-size: 11px">4</text></g>
<text class="entry" x="50" y="875">-15,-15 on 7.02 m of rope: 69 m² fresh</text>
</g>
<g><animate attributeName="visibility" calcMode="discrete" dur="15.56s" repeatCount="indefinite" keyTimes="0;0.5785714" values="hidden;visible"/>
<g class="stake" transform="translate(459,798)">
<circle r="9" fill="#0b7285" stroke="#fffaf0"/>
<text class="badge" y=".36em" style="font-size: 11px">5</text></g>
<text class="entry" x="476" y="803">17,-15 on 11.99 m of rope: 45 m² fresh</text>
</g>
<g><animate attributeName="visibility" calcMode="discrete" dur="15.56s" repeatCount="indefinite" keyTimes="0;0.7071429" values="hidden;visible"/>
<g class="stake" transform="translate(459,822)">
<circle r="9" fill="#a61e4d" stroke="#fffaf0"/>
<text class="badge" y=".36em" style="font-size: 11px">6</text></g>
<text class="entry" x="476" y="827">-19,-5 on 5.68 m of rope: 41 m² fresh</text>
</g>
<g><animate attributeName="visibility" calcMode="discrete" dur="15.56s" repeatCount="indefinite" keyTimes="0;0.8357143" values="hidden;visible"/>
<g class="stake" transform="translate(459,846)">
<circle r="9" fill="#6b4423" stroke="#fffaf0"/>
<text class="badge" y=".36em" style="font-size: 11px">7</text></g>
<text class="entry" x="476" y="851">5,1 on 8.99 m of rope: 28 m² fresh</text>
</g>
</svg>

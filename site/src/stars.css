.stars { line-height: 1; white-space: nowrap }
.stars :not(.earned) { opacity: 0.45 }
.earned { color: #f6c02f; text-shadow: 0 0 1px #5d3d0c, 0 1px 1px #5d3d0c }

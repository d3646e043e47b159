.furniture { fill: none; stroke: #8a755c; stroke-width: 1.3; stroke-linejoin: round; opacity: 0.8 }
.wood { fill: #d2ad7c }
.white { fill: #fbf8f1 }
.cloth { fill: #ecdcc0 }
.blue { fill: #a9c6d8 }
.pink { fill: #e7b4a8 }
.green { fill: #b5cf9f }
.frame { stroke: #b4634c; stroke-width: 2.5; stroke-linecap: round }

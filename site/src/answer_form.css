input { width: 100%; height: 3.5rem; font-size: 1.75rem; font-weight: 600; text-align: center }
input::placeholder { font-size: 1.25rem; font-weight: 400 }

.keypad { display: grid; grid-template-columns: repeat(5, 1fr); gap: 0.5rem }
.keypad button { height: 3rem; font-size: 1.25rem; touch-action: manipulation }
.keypad .space { grid-column: span 2; font-size: 1rem }

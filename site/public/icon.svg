<svg xmlns="http://www.w3.org/2000/svg" viewBox="-14 -15 28 28"><rect x="-14" y="-15" width="28" height="28" rx="6" fill="#d9bd92"/><path fill="#5e432a" d="M0-11Q2.8-6 2-.5Q5-4.5 8.5-5.5Q7.5 0 3.8 4.5Q2.5 9 0 9Q-2.5 9-3.8 4.5Q-7.5 0-8.5-5.5Q-5-4.5-2-.5Q-2.8-6 0-11Z"/></svg>

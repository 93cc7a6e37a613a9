<svg xmlns="http://www.w3.org/2000/svg" viewBox="0 0 40 40" fill="none" stroke="#fff" stroke-opacity=".13">
  <path d="M20 4l4.7 4.7h6.6v6.6L36 20l-4.7 4.7v6.6h-6.6L20 36l-4.7-4.7H8.7v-6.6L4 20l4.7-4.7V8.7h6.6z"/>
  <path d="M20 0v4m0 32v4M0 20h4m32 0h4M0 0l8.7 8.7M40 0l-8.7 8.7M0 40l8.7-8.7M40 40l-8.7-8.7"/>
</svg>

<!-- Replaces the pictures that follow with a line for each, which has its pixels in base64. -->
<script>
  onload = () => {
    const lines = Array.from(document.images, picture => `\npixels ${pixelsOf(picture)}\n`)
    document.body.textContent = lines.join("")
  }
</script>
